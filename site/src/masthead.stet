// The bar along the top of the page.
import icons { Icon }
import router
import ./course { last_course }
import ./locker

pub view Masthead() {
  <header class="masthead">
    <h1>"Three Strokes "<em>"for"</em>" Nine Holes"</h1>
    <Courses number={locker.course_number}/>
  </header>
}

view Courses(number: Int) {
  <nav aria-label="Courses">
    <button
      class="ghost icon"
      aria-label="Previous course"
      title="Previous course"
      disabled={number == 1}
      on.click={router.push("?course={number - 1}")}
    >
      <Icon name={icons.chevron_left}/>
    </button>
    <span>"Course {number}"</span>
    <button
      class="ghost icon"
      aria-label="Next course"
      title="Next course"
      disabled={number == last_course}
      on.click={router.push("?course={number + 1}")}
    >
      <Icon name={icons.chevron_right}/>
    </button>
  </nav>
}
