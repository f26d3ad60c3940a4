// The people of a made-up company, and the mistake that's planted in each one's statement.
import ../payroll/money { Usd }

pub type Mistake = void_counted | january_counted | bonus_missed | transit_taxed | digits_swapped

// `pay`, `life` and `transit` are for each half month, and `bonus` is paid once.
pub data Person {
  name: Text,
  pay: Usd,
  percent_saved: Int = 0,
  life: Usd = 0,
  transit: Usd = 0,
  bonus: Usd = 0,
  is_hourly: Bool = false,
  mistake: Mistake? = none,
}

pub const staff: List<Person> = [
  Person { name: "Amara Okafor", pay: 9375, percent_saved: 10, life: 41.25, bonus: 12_000 },
  Person { name: "Ben Castellano", pay: 1906.67, is_hourly: true, mistake: :january_counted },
  Person { name: "Carmen Ruiz", pay: 3041.67, percent_saved: 5, transit: 62.50 },
  Person { name: "Dev Raman", pay: 4208.33, percent_saved: 6, life: 9.20, mistake: :void_counted },
  Person { name: "Elsie Thornton", pay: 2166.67, percent_saved: 3, is_hourly: true },
  Person { name: "Farid Haddad", pay: 8541.67, percent_saved: 8, life: 27.60, bonus: 6000 },
  Person { name: "Grace Lindqvist", pay: 3500, transit: 62.50, mistake: :transit_taxed },
  Person { name: "Hugo Baptiste", pay: 2080, is_hourly: true, mistake: :january_counted },
  Person { name: "Ines Moreau", pay: 4791.67, percent_saved: 7, life: 12.65, transit: 45 },
  Person { name: "Jonah Whitfield", pay: 2708.33, percent_saved: 4, bonus: 750 },
  Person { name: "Keiko Tanaka", pay: 3875, percent_saved: 6, bonus: 2500, mistake: :bonus_missed },
  Person { name: "Luis Ferreira", pay: 1993.33, is_hourly: true, mistake: :january_counted },
  Person { name: "Maeve Donnelly", pay: 3291.67, percent_saved: 5, mistake: :digits_swapped },
  Person { name: "Noor Siddiqui", pay: 2916.67, transit: 45, bonus: 1000 },
  Person { name: "Otis Freeman", pay: 1820, is_hourly: true, transit: 62.50 },
  Person { name: "Pia Novak", pay: 7645.83, percent_saved: 9, life: 18.40 },
]
