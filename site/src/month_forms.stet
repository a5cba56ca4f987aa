// The forms in which a planner sets up a month, and changes its terms.
import editing { Draft }
import locale
import router
import text_search
import time { YearMonth }
import widgets/combobox
import widgets/dialog
import ../../share/base_time { month_title }
import ../../share/month_terms { Terms }
import ../../src/months { Posting }
import ../../src/overview { Summary }
import ./layout { Field }

// The base and the limits start as they were in the latest month, since they seldom change.
pub view NewMonthDialog(existing: [Summary], on.close) {
  var this_month = month_at_base(existing.first()?.base.zone_name)
  live latest = existing.first()
  live choices = year_after(@this_month).filter(id => not existing.any(month => month.id == id))

  <dialog.Dialog aria-label="New month" on.close={on.close()}>
    // allow(unchecked-edit): This adds a month, and only suggests the values of the latest one.
    <form
      on.submit={
        created = await Server.months.create(form)
        router.push("/planning/{created}")
      }
    >
      <h2>"New month"</h2>
      <div class="pair">
        <div>
          <label>
            "Month"
            <select name="id">
              for id in @choices key id { <option value="{id}">{month_title(id)}</option> }
            </select>
          </label>
        </div>
        <Field
          label="Base airport"
          name="airport"
          value={@latest?.base.airport else ""}
          placeholder="DEN"
          required
        />
      </div>
      <ZoneField initial={@latest?.base.zone_name else locale.zone_name() else "UTC"}/>
      <Field label="Bidding closes, base time" name="deadline" type="datetime-local" required/>
      <div class="pair">
        <Field
          label="Minimum rest (hours)"
          name="min_rest_hours"
          type="number"
          value="{@latest?.limits.min_rest_hours else 12}"
          required
        />
        <Field
          label="Maximum flying (hours)"
          name="max_flying_hours"
          type="number"
          value="{@latest?.limits.max_flying_hours else 85}"
          required
        />
      </div>
      <footer>
        <button type="button" on.click={on.close()}>"Cancel"</button>
        <button class="primary">"Create month"</button>
      </footer>
    </form>
  </dialog.Dialog>
}

// Until there's a base, this goes by the planner's own clock.
fn month_at_base(zone_name: Text?) -> YearMonth {
  now = Clock.now()
  (locale.local_date(now, zone: zone_name else "") else time.date(now)).year_month()
}

fn year_after(month: YearMonth) -> List<YearMonth> {
  List.filled_by(12, i => month.plus_months(i + 1)).filter_map(later => later)
}

view ZoneField(initial: Str) {
  var typed = ""
  live names = Server.months.zone_names()
  live options = @names.map(all => {
    all.map(zone_option).filter(option => text_search.contains(option.label, @typed))
  })

  <div>
    <label>
      "Time zone at base"
      <combobox.SearchableSelect
        name="zone_name"
        options={@options}
        initial={zone_option(initial)}
        on.search={@typed = value}
      />
    </label>
  </div>
}

fn zone_option(name: Str) -> combobox.Option {
  combobox.Option { value: name, label: name.replace("_", " ") }
}

pub view TermsDialog(month: Posting, on.close) {
  var draft = Draft.of(Terms(month.deadline, month.limits))

  <dialog.Dialog aria-label="Terms" on.close={on.close()}>
    <form
      edits={edit @draft}
      key={month.id}
      on.submit={
        await Server.months.set_terms(month.id, form)
        await on.close()
      }
    >
      <h2>"Terms for {month_title(month.id)}"</h2>
      <Field
        label="Bidding closes, base time"
        type="datetime-local"
        value={edit @draft.deadline}
        required
      />
      <div class="pair">
        <Field
          label="Minimum rest (hours)"
          type="number"
          value={edit @draft.min_rest_hours}
          required
        />
        <Field
          label="Maximum flying (hours)"
          type="number"
          value={edit @draft.max_flying_hours}
          required
        />
      </div>
      <footer>
        <button type="button" on.click={on.close()}>"Cancel"</button>
        <button class="primary">"Save"</button>
      </footer>
    </form>
  </dialog.Dialog>
}
