// How many gauges are next due in each of the coming twelve months.
import locale
import time { Date, YearMonth }
import ../plant

pub view Workload(due_dates: [Date], chosen: YearMonth?, on.choose: YearMonth?) {
  live months =
    List.filled_by(12, i => plant.today.year_month().plus_months(i)).filter_map(it => it)
  live counts = @months.map(month => due_dates.count(day => day.year_month() == month))
  live tallest = max(@counts.max() else 0, 1)

  <div class="workload">
    <h2>"Next checks, by month"</h2>
    <div class="months">
      for i, month in @months key i {
        count = @counts[i]
        <button
          class="plain"
          aria-label="{locale.month_name(month.month)} {month.year}: {count} due"
          aria-pressed={month == chosen}
          on.click={on.choose(if month == chosen { none } else { month })}
        >
          <strong>"{count}"</strong>
          <i style.height="{count * 90 / @tallest}px"></i>
          <small>{locale.month_name(month.month, short: true)}</small>
        </button>
      }
    </div>
  </div>
}
