// The bar along the top of the page.
import icons
import ./course { last_course }
import ./game
import ./help { Help }
import ./locker
import ./my_courses { MyCourses }
import ./starting_over { StartOver }
import ./tool { Tool }

pub view Masthead() {
  var shows_help = false

  <header class="masthead">
    <h1>"Three Strokes "<em>"for"</em>" Nine Holes"</h1>
    <p>"Invent three swings. They're all you get, for the whole course."</p>
    <Courses number={locker.course_number}/>
    <Tool
      label="Undo"
      icon={icons.undo_2}
      disabled={not game.can_undo}
      on.click={game.undo_change()}
    />
    <Tool
      label="Redo"
      icon={icons.redo_2}
      disabled={not game.can_redo}
      on.click={game.redo_change()}
    />
    <StartOver key={locker.course_number} number={locker.course_number}/>
    <Tool label="How to play" icon={icons.circle_help} on.click={@shows_help = true}/>
  </header>
  if @shows_help { <Help on.close={@shows_help = false}/> }
}

view Courses(number: Int) {
  var shows_list = false

  <nav aria-label="Courses">
    <Tool
      label="Previous course"
      icon={icons.chevron_left}
      disabled={number == 1}
      on.click={locker.open_course(number - 1)}
    />
    <button
      class="ghost name"
      data-tip="My courses"
      aria-haspopup="dialog"
      on.click={@shows_list = true}
    >
      "Course {number}"
    </button>
    <Tool
      label="Next course"
      icon={icons.chevron_right}
      disabled={number == last_course}
      on.click={locker.open_course(number + 1)}
    />
  </nav>
  if @shows_list { <MyCourses on.close={@shows_list = false}/> }
}
