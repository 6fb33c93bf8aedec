// The field for a promised date. It spells out the day that was picked, and offers the next
// Fridays.
import locale
import time { Date }
import ./form_parts { Field }

pub view DateField(label: Str, today: Date, edit date: Date?) {
  // Picking a Friday draws the field afresh, which clears any complaint about the last date.
  var picks = 0

  <div class="date-field">
    <Field
      key={@picks}
      label={label}
      hint={@date.map(day => locale.date(day, :full)) else ""}
      name="date"
      type="date"
      min="{today}"
      value={edit @date}
      required
    />
    <div class="row">
      for friday in coming_fridays(today) key friday {
        <button
          type="button"
          class="small"
          aria-pressed={@date == friday}
          on.click={
            @date = friday
            @picks += 1
          }
        >
          "{locale.date(friday, :short_weekday)}, {locale.date(friday, :month_and_day)}"
        </button>
      }
    </div>
  </div>
}

fn coming_fridays(today: Date) -> List<Date> {
  days_to_friday = (5 - today.weekday()).floor_mod(7)
  [0, 7, 14].filter_map(days => today.plus_days(days_to_friday + days))
}
