// What still stands in the way, with a way to each place that needs mending.
import icons { Icon }
import ../form/review { Problem }
import ../state

const most_shown = 6

// Mistakes come before gaps, since a gap is usually just a field that hasn't been reached.
pub view ToDo(problems: List<Problem>) {
  shown = problems.sorted_by(problem => problem.is_empty)

  <ul class="to-do">
    for at, problem in shown.first_items(most_shown) key at {
      <li class.wrong={not problem.is_empty}>
        <button class="plain" on.click={state.go_to(problem.field)}>
          <Icon name={if problem.is_empty { icons.circle_dashed } else { icons.circle_alert }}/>
          <span>{problem.message}</span>
        </button>
      </li>
    }
    if problems.size > most_shown {
      <li class="more">"…and {problems.size - most_shown} more"</li>
    }
  </ul>
}
