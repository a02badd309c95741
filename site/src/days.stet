// What each day of a week asks for.
import json { Json }
import ./round { Patience }
import ./snore { Snorer }

// `goal` is how many catches are needed.
pub table Day | label: Str  | snorer: Snorer | goal: Int | patience: Patience {
  monday      | "Monday"    | :whiffler      | 3         | 5
  tuesday     | "Tuesday"   | :whiffler      | 4         | 5
  wednesday   | "Wednesday" | :rumbler       | 4         | 4
  thursday    | "Thursday"  | :rumbler       | 5         | 4
  friday      | "Friday"    | :foghorn       | 5         | 3
  saturday    | "Saturday"  | :foghorn       | 6         | 3
  sunday      | "Sunday"    | :foghorn       | 7         | 2
}

pub Day is Json
