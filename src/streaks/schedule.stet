// The values that one setting is given over time.
import time { DayNumber }

pub data Dated<T: Owned + Copy> { from: DayNumber, value: T }

pub type Schedule<T: Owned + Copy> { pub readonly entries: List<Dated<T>> }
  claim every i in 0..@entries.size {
    every j in 0..i { @entries[j].from < @entries[i].from }
  }

pub fn Schedule.new() -> Schedule<T> { Schedule { entries: [] } }

pub fn Schedule.push(edit self, from: DayNumber, take value: T) {
  proved require every entry in @entries { entry.from < from }

  @entries.push(Dated { from, value })
}

// Returns the value that the setting was last given on or before this date.
pub spec fn Schedule.latest(self, date: Int) -> T? {
  @entries.last_where(entry => entry.from <= date)?.value
}

// Returns how many of the entries have taken effect by this date.
pub fn Schedule.count_until(self, date: Int) -> Int {
  claim 0 <= result <= @entries.size
  claim every i, entry in @entries { (entry.from <= date) == (i < result) }

  @entries.partition_point(entry => entry.from <= date)
}

// Returns the value in force on this date, or none before the first entry.
pub fn Schedule.on(self, date: Int) -> T? {
  claim identical(result, @latest(date))

  @entries.get(@count_until(date) - 1)?.value
}

// Whether an entry takes effect on this date.
pub fn Schedule.changes_on(self, date: Int) -> Bool {
  claim result or identical(@latest(date), @latest(date - 1))

  @entries.get(@count_until(date) - 1)?.from == date
}

pub proof fn same_entries_same_value<T: Owned + Copy>(
  one: Schedule<T>,
  other: Schedule<T>,
  date: Int,
) {
  require every entry in one.entries {
    entry.from > date or any twin in other.entries { identical(twin, entry) }
  }

  require every entry in other.entries {
    entry.from > date or any twin in one.entries { identical(twin, entry) }
  }

  claim identical(one.latest(date), other.latest(date))
}
