// Gathers the rows of every file into one log for each unit.
import ./logs { Log, Reading }

pub data Unit { name: Text, log: Log }

// What a row tells of the unit that it names. One that gives no reading may still have a time.
pub type Row = reading(Reading) | missed(Moment?)

// A unit's log so far, whose readings are in the order in which they came.
data Draft { readings: List<Reading> = [], last_missed: Moment? = none }

// A draft for each unit that a row has named.
pub type Fleet { drafts: Map<Text, Draft> }

pub fn Fleet.new() -> Fleet { Fleet { drafts: Map() } }

pub spec fn Fleet.readings_of(self, name: Text) -> [Reading] { @drafts.get(name)?.readings else [] }

pub fn Fleet.add(edit self, name: Str, row: Row) {
  spec before = (old @drafts).get(name) else Draft {}
  claim @drafts.get(name) is some(now)
    and identical(
      now.readings,
      if row is :reading(it) { before.readings + [it] } else { before.readings },
    )
  claim @drafts.get(name) is some(now)
    and if row is :missed(some(time)) {
      now.last_missed == if before.last_missed is some(last) and last > time { last } else { time }
    } else {
      now.last_missed == before.last_missed
    }

  claim every other: Text {
    other == name or identical(@drafts.get(other), (old @drafts).get(other))
  }

  edit draft = @drafts.get_or_insert(name, Draft {})
  match row {
    :reading(it) => draft.readings.push(it)
    :missed(some(time)) => draft.last_missed = max(time, draft.last_missed else time)
    :missed(none) => {}
  }
}

// Returns every unit that a row named, in order of name.
pub fn Fleet.into_units(take self) -> List<Unit> {
  claim every i in 1..result.size { result[i - 1].name < result[i].name }
  claim every name, _ in (old self).drafts {
    any unit in result { unit.name == name }
  }

  claim every unit in result {
    (old self).drafts.get(unit.name) is some(draft)
      and identical(unit.log, Log(draft.readings, draft.last_missed))
  }

  spec entries = @drafts.entry_list()
  var units = List<Unit>()
  for name, draft in take @drafts {
    invariant units.size <= entries.size
      and every i in 0..units.size { units[i].name == entries[i].key }

    units.push(Unit { name, log: Log(take draft.readings, draft.last_missed) })
  }

  units.sort_by(unit => unit.name[..])
  units
}
