// How far the player has got with the witnesses. They're found and heard in the order of the leads.
import ./leads { Lead }

// A witness puts at most this many contenders in order.
pub const max_picks = 5

// A game without witnesses has no leads.
pub data Witnesses { leads: List<Lead> = [], found: Size = 0, heard: Size = 0 }

pub fn Witnesses.are_in_play(self) -> Bool { not @leads.is_empty() }

pub fn Witnesses.open_lead(self) -> read Lead? { @leads.get(@found) }

pub fn Witnesses.hidden(self) -> Int { @leads.size - @found }

pub fn Witnesses.waiting(self) -> Int { @found - @heard }

pub fn Witnesses.yet_to_testify(self) -> Int { @leads.size - @heard }

pub fn Witnesses.have_all_testified(self) -> Bool { @heard == @leads.size }
