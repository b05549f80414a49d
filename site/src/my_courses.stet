// The list of the courses that have been played, from which any course can be opened.
import fields
import icons { Icon }
import worker
import extra/data_table { column }
import widgets/dialog
import ./course { CourseNumber, hole_count, last_course }
import ./designer { design }
import ./locker
import ./progress { Figures, Played, played_courses }
import ./words

// Designing all the courses would take a minute, so figures are worked out only for the rows that
// are drawn, and are kept with what they came from.
var known = Map<CourseNumber, (Played, Figures)>()

fn played(number: CourseNumber) -> Played {
  Played.of(locker.saved_rounds, locker.saved_bests, number)
}

fn figures(number: CourseNumber) -> Figures? {
  (source, found) = try @known.get(number)
  if source == played(number) { found } else { none }
}

fn work_out(number: CourseNumber, source: Played) {
  found = await worker.run(() => source.figures(design(number))) else source.figures(design(number))
  @known[number] = (source, found)
}

// A saved best may turn out not to finish its course, and then it's no reason for a row.
fn is_void(number: CourseNumber) -> Bool {
  figures(number) is some(found) and found.best is none and not played(number).is_begun()
}

data Row { number: CourseNumber }
Row is fields.Fields

// The pixels left above the present course's row, for the heading that stays in view and one row.
const headroom = 74.0

pub view MyCourses(on.close) {
  live numbers = played_courses(locker.saved_rounds, locker.saved_bests)
  live rows = @numbers.filter(number => not is_void(number)).map(number => Row { number })
  live columns = [
    column("number", "Course", sortable: false),
    column("solved", "Solved", has_data: false),
    column("total", "Total", cell_class: "wrap", has_data: false),
    column("best", "Best", has_data: false),
  ]
  live table = data_table.table(@rows, row => "{row.number}", @columns, is_paged: false)

  task show_present_course {
    number = locker.course_number
    if not @rows.has(Row { number }) { return }
    Window.scroll_into_view("played-courses")  // On a phone that's on its side, the dialog scrolls.
    Window.scroll_to_row("played-courses", "{number}", -headroom)
  }

  fn open(number: CourseNumber) {
    if number != locker.course_number { locker.open_course(number) }
    on.close()
  }

  <dialog.Dialog class="my-courses" aria-label="My courses" on.close={on.close()}>
    <div class="stack">
      <header class="row">
        <h2 tabindex="-1" autofocus>"My courses"</h2>
        <button class="ghost small end" on.click={on.close()}><Icon name={icons.x}/>"Close"</button>
      </header>
      <NumberBox on.choose={open(value)}/>
      if @rows.is_empty() {
        <p>"You haven't played yet."</p>
      } else {
        <data_table.Table
          id="played-courses"
          table={@table}
          label="Courses played"
          cards={false}
          class="courses"
        >
          view cell(row, field) {
            if field == "number" {
              <Opener number={row.number} on.click={open(row.number)}/>
            } else if figures(row.number) is some(found) {
              <Figure found={found} field={field}/>
            } else {
              <span class="muted">"…"</span>
            }
          }
        </data_table.Table>
      }
    </div>
  </dialog.Dialog>
}

view NumberBox(on.choose: CourseNumber) {
  var typed = ""
  var is_refused = false

  <form
    on.submit={
      if read_number(@typed) is some(number) { on.choose(number) } else { @is_refused = true }
    }
  >
    <label for="course-number">"Course number"</label>
    <input
      id="course-number"
      inputmode="numeric"
      autocomplete="off"
      aria-invalid={@is_refused}
      value={edit @typed}
      on.input={@is_refused = false}
    />
    <button class="primary">"Open"</button>
    if @is_refused {
      <p role="alert">"Choose a course from 1 to {last_course}."</p>
    }
  </form>
}

fn read_number(typed: Str) -> CourseNumber? { CourseNumber.of(try typed.trim().parse_digits(10)) }

// Each row that's drawn has one of these, which also fills in its figures.
view Opener(number: CourseNumber, ...button) {
  live source = played(number)

  task fill_in {
    run while figures(number) is none
    restart on @source

    await sleep(200ms)  // A row that's only scrolled past is gone by then.
    await work_out(number, copy @source)
  }

  <button
    class="plain row-link"
    aria-label="Open course {number}"
    aria-current={if number == locker.course_number { "true" }}
    ...
  >
    "{number}"
  </button>
}

view Figure(found: Figures, field: Str) {
  match field {
    "solved" => "{found.solved} of {hole_count}"
    "total" => {
      "{found.total} "
      if found.is_borrowed { <span class="badge warning">"Borrowed"</span> }
    }
    else => if found.best is some(best) {
      <b>"{best} ({words.to_par(best - found.par)})"</b>
    } else {
      <span class="muted">"No best"</span>
    }
  }
}
