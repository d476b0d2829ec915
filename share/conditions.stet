// What earns a postponed request another hearing.
import time { Date }

// Every request has one company from the start, so one would be no condition at all.
pub type CompanyTarget = Int where it >= 2, "Choose at least 2 companies."

// If it has both a date and a number of companies, whichever comes first meets it.
pub data Condition { date: Date? = none, companies: CompanyTarget? = none }
  where date is not none or companies is not none, "Choose a date, a number of companies, or both."

pub fn Condition.has_date_come(self, today: Date) -> Bool { @date is some(date) and date <= today }

pub fn Condition.has_enough(self, company_count: Int) -> Bool {
  @companies is some(target) and company_count >= target
}

pub fn Condition.is_met(self, today: Date, company_count: Int) -> Bool {
  claim result
    == ((@date is some(date) and not today < date)
      or (@companies is some(target) and not company_count < target))

  @has_date_come(today) or @has_enough(company_count)
}

// A hearing that has been earned isn't lost by waiting, or because more companies ask.
pub proof fn stays_met(
  condition: Condition,
  day: Date,
  later_day: Date,
  count: Int,
  later_count: Int,
) {
  claim if condition.is_met(day, count) and day <= later_day and count <= later_count {
    condition.is_met(later_day, later_count)
  }
}

// No condition is a "no" in disguise: what it names is enough to meet it.
pub proof fn can_be_met(condition: Condition, today: Date) {
  claim condition.is_met(condition.date else today, condition.companies else 0)
}

// Takes the company of each person who has asked, and returns each company once.
pub fn different_companies(askers: [Text]) -> List<Text> {
  claim result.all_distinct(company => company)
  claim every company: Text { result.has(company) == askers.has(company) }

  Set.of(askers).into_list()
}

// No company gets nearer to a hearing by asking again, whether through a colleague or a duplicate.
pub proof fn asking_again_adds_nothing(askers: [Text], with_repeats: [Text]) {
  require every company in with_repeats { askers.has(company) }
  claim different_companies(with_repeats).size <= different_companies(askers).size

  pigeonhole(different_companies(with_repeats), company => company, different_companies(askers))
}
