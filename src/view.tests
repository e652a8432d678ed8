import random
import ./player { Player, down }

test "any keys can be pressed on a screen of any size" (columns: u8, rows: u8, seed: u32) {
  var player = Player.new(4, (Int(columns), Int(rows))), rng = random.new(seed)
  for _ in 0..100 { player.send(player.random_event(edit rng)) }
}

test "a game with witnesses can be played on a screen of any size" {
  size = each((0, 0), (1, 1), (30, 9), (80, 6), (200, 60))
  var player = Player.new(14, size, has_witnesses: true)
  for keys in ["hw", "ha{down}a", "t", "+-? ", "\rgy"] { _ = player.press(keys) }
  expect player.app.game.is_over()
}
