// What each species needs, in days from setting.

pub type Days = Int where 0 <= it <= 40

pub table Species | first_candling: Days | second_candling: Days | lockdown: Days | hatch: Days {
  hen             | 7                    | 14                    | 18             | 21
  duck            | 7                    | 21                    | 25             | 28
  turkey          | 10                   | 21                    | 25             | 28
  goose           | 10                   | 21                    | 27             | 30
  quail           | 6                    | 11                    | 14             | 17
}

claim Species.hen.lockdown == 18

claim every kind: Species {
  0 < kind.first_candling < kind.second_candling < kind.lockdown < kind.hatch
}
