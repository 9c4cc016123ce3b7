// Changing a transformer's figures, or one year's budget.
part of book

// This and `set_budget` fail with a FailedStep if the minutes that count would no longer fit.
pub fn Book.revise(edit self, now: Moment, transformer: Transformer) {
  claim never panics
  claim identical(self, Book { ..old self, transformer, revisions: @revisions, aging: @aging })
  claim every minute: Int {
    @figures_at(minute)
      == if (old self).has_passed(minute, now) {
        (old self).figures_at(minute)
      } else {
        @latest_figures()
      }
  }

  // It doesn't rewrite the past.
  claim every minute: Minute {
    if has_ended(minute, now) { @scenario().agrees_at(minute, (old self).scenario()) }
  } by {
    same_figures_give_same_steps(self, old self, minute, now)
  }

  claim every year: Int {
    if has_ended(minutes.new_year(year + 1) - 1, now) {
      @allowed_in(year) == (old self).allowed_in(year)
    }
  }

  // If the revisions had an item for just the minutes in which a figure changed, they still do.
  claim if (old self).lists_each_change() { @lists_each_change() }

  claim succeeds == @scenario().is_safe()
  claim if succeeds { @keeps_limits() }
  claim if fails FailedStep(step) { @first_fails_at(step) }

  start = @current_minute(now)
  timeline.note_change(edit @revisions, start, @transformer.figures(), transformer.figures())
  @transformer = transformer
  @simulate_again()
}

pub fn Book.set_budget(edit self, year: Int, budget: Budget) {
  claim never panics
  claim @budgets.get(year) == budget
  claim every other: Int {
    other == year or @budgets.get(other) == (old @budgets).get(other)
  }

  claim identical(self, Book { ..old self, budgets: @budgets, aging: @aging })
  claim succeeds == @scenario().is_safe()
  claim if fails FailedStep(step) { @first_fails_at(step) }

  @budgets[year] = budget
  @simulate_again()
}
