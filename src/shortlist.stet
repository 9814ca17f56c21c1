// The best few of the designs that have been offered so far.
import ./design { Design }
import ./rules { are_same_ratios }
import ./score { Score, no_cutoff }

pub type Count = Int where it >= 1

pub data Scored { design: Design, score: Score }

// No two of the designs have the same ratios.
pub spec fn are_distinct(entries: [Scored]) -> Bool {
  every later in 0..entries.size {
    every earlier in 0..later {
      not are_same_ratios(entries[earlier].design, entries[later].design)
    }
  }
}

// There are `room` designs already, and none scores worse than `score`.
pub spec fn is_full(entries: [Scored], room: Int, score: Int) -> Bool {
  entries.size == room and every entry in entries { entry.score <= score }
}

// A design with these ratios is on the list, or it's no better than any on a full list.
pub spec fn accounts_for(entries: [Scored], room: Int, design: Design, score: Int) -> Bool {
  (any entry in entries { are_same_ratios(entry.design, design) }) or is_full(entries, room, score)
}

pub type Shortlist { pub readonly room: Count, pub readonly entries: List<Scored> }
  claim @entries.size <= @room
  // The best comes first.
  claim every place in 1..@entries.size { @entries[place - 1].score <= @entries[place].score }
  claim are_distinct(@entries)

pub fn Shortlist.new(room: Count) -> Shortlist { Shortlist { room, entries: [] } }

// A design has to score less than this to get on the list.
pub fn Shortlist.cutoff(self) -> Score {
  claim result == no_cutoff or is_full(@entries, @room, result)

  if @entries.size < @room { no_cutoff } else { @entries[@room - 1].score }
}

// Of designs that tie, the one that was offered first stays ahead. A design whose ratios are
// already on the list is left out.
pub fn Shortlist.offer(edit self, offered: Scored) {
  claim @room == old @room
  claim every entry in @entries { entry == offered or (old @entries).has(entry) }

  // The leader only gives way to a better design.
  claim if (old @entries).first() is some(leader) {
    @entries.size > 0 and @entries[0].score <= leader.score
  } else {
    @entries == [offered]
  }

  // Nothing is left off the list unless it's full of designs that are as good.
  claim accounts_for(@entries, @room, offered.design, offered.score)
  claim every entry in old @entries { @entries.has(entry) or is_full(@entries, @room, entry.score) }
  claim if (old @entries).size == @room {
    is_full(@entries, @room, (old @entries)[@room - 1].score)
  }

  proof scores_rise(@entries)
  if @entries.any(entry => entry.design.has_same_ratios(offered.design)) { return }

  place = @entries.find_where(entry => entry.score > offered.score) else @entries.size
  @entries.insert(place, offered)
  prove are_distinct(@entries)
  @entries.truncate(@room)
}

pub proof fn scores_rise(entries: [Scored]) {
  require every place in 1..entries.size { entries[place - 1].score <= entries[place].score }
  claim every later in 0..entries.size {
    every earlier in 0..later { entries[earlier].score <= entries[later].score }
  }
}
