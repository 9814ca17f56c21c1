// The best few of the designs that have been offered so far.
import ./design { Design }
import ./score { Score }

pub type Count = Int where it >= 1

pub data Scored { design: Design, score: Score }

pub type Shortlist { pub readonly room: Count, pub readonly entries: List<Scored> }
  claim @entries.size <= @room
  // The best comes first.
  claim every place in 1..@entries.size { @entries[place - 1].score <= @entries[place].score }

pub fn Shortlist.new(room: Count) -> Shortlist { Shortlist { room, entries: [] } }

// A design has to score less than this to get on the list.
pub fn Shortlist.cutoff(self) -> Score {
  if @entries.size < @room { i128.max_value() } else { @entries[@room - 1].score }
}

// Of designs that tie, the one that was offered first stays ahead. A design whose ratios are
// already on the list is left out.
pub fn Shortlist.offer(edit self, offered: Scored) {
  claim @room == old @room
  claim every entry in @entries { entry == offered or (old @entries).has(entry) }

  // The leader only gives way to a better design.
  claim if (old @entries).first() is some(leader) {
    @entries.size > 0 and @entries[0].score <= leader.score
  } else {
    @entries == [offered]
  }

  if @entries.any(entry => entry.design.has_same_ratios(offered.design)) { return }

  place = @entries.find_where(entry => entry.score > offered.score) else @entries.size
  @entries.insert(place, offered)
  @entries.truncate(@room)
}
