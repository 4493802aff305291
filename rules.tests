const an_hour = Decision { rule: 3, minutes: 60 }
const no_time = Decision { rule: 0, minutes: 0 }

test verdict {
  an_hour, 59 => :too_short(an_hour)
  an_hour, 60 => :allowed(an_hour)
  an_hour, 61 => :allowed(an_hour)
  no_time, 0  => :allowed(no_time)
  no_time, -1 => :too_short(no_time)
  none, 600   => :no_rule
}
