// Links, restrictions and disclosure rules are in force for whole days, by London's calendar.
import json { Json }
import time { Date }
import tzdata

// Both days are included. With no `until`, it goes on until one is set.
pub data Period { from: Date, until: Date? = none }
  where not (until is some(last) and last < from), "can't end before it starts"

pub Period is Json

pub fn Period.includes(self, day: Date) -> Bool {
  claim result == not (day < @from or (@until is some(last) and last < day))

  @from <= day and day <= (@until else day)
}

const london = tzdata.load("Europe/London") else panic("the time zone database has London")

pub fn london_day(moment: Moment) -> Date { london.to_local(moment).date }
