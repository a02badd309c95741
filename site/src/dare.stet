// What a link to a week says, as in "?week=12&beat=3966".
import ./week { Target, Week }

pub data Dare { first_night: Int, target: Target? = none }

pub fn query_for(week: Week) -> Text { "week={week.first_night()}&beat={week.total()}" }

// `number` and `beat` are what the address has for "week" and "beat".
pub fn read_dare(number: Str?, beat: Str?) -> Dare? {
  claim result?.first_night == number?.to_int()
  claim if result is some(dare) {
    if beat?.to_int() is some(figure) and 0 <= figure <= 9999 {
      dare.target == figure
    } else {
      dare.target is none
    }
  }

  first_night = try number?.to_int()
  figure = beat?.to_int() else return Dare { first_night }
  Dare { first_night, target: Target.of(figure) }
}

// No week has a first night or a total that its link can't carry.
pub proof fn arrives_whole(week: Week) {
  claim read_dare("{week.first_night()}", "{week.total()}") is some(dare)
    and dare.first_night == week.first_night()
    and dare.target is some(target)
    and target == week.total()

  reads_back(week.first_night(), week.total())
}

proof fn reads_back(first_night: Int, total: Int) {
  require Int.min_value() <= first_night <= Int.max_value() and 0 <= total <= 9999
  claim read_dare("{first_night}", "{total}") is some(dare)
    and dare.first_night == first_night
    and dare.target == total
}

expect read_dare("12", "3966") == Dare { first_night: 12, target: 3966 }
expect read_dare("-3", "0") == Dare { first_night: -3, target: 0 }
expect read_dare("10000", "9999") == Dare { first_night: 10_000, target: 9999 }
expect read_dare("5", none) == Dare { first_night: 5 }
expect read_dare("5", each("", "-1", "10000", "lots", "2.5", "1e3")) == Dare { first_night: 5 }
expect read_dare(each("", "abc", "1.5", "9223372036854775808"), "277") is none
expect read_dare(none, "277") is none
