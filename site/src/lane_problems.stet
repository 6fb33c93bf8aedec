// A lane's threads that are waiting for a date, as anyone may see them.
import messages
import ../../src/problems { Problem, Problems }
import ./topics
import ./topics { TopicIcon }
import ./words

table Say                           | text: Literal? {
  waiting                           | `Waiting for a date`
  none_waiting                      | `No thread is waiting for a date.`
  since(day: Text)                  | `Since {day}`
  replied                           | `The project has replied`
  no_reply                          | `No reply from the project`
  others(closed: Int, removed: Int) | `Threads closed by residents: {closed}. Threads removed: {removed}.`
}

Say is translated

pub view LaneProblems(problems: Problems, is_member: Bool) {
  <section id="waiting">
    <h2>{say(:waiting)}</h2>
    if problems.waiting.is_empty() { <p>{say(:none_waiting)}</p> }
    <ul class="list threads">
      for problem in problems.waiting { <ProblemRow problem={problem} is_member={is_member}/> }
    </ul>
    <p class="muted others">{say(:others(problems.closed, problems.removed))}</p>
  </section>
}

view ProblemRow(problem: Problem, is_member: Bool) {
  <li>
    <TopicIcon topic={problem.topic}/>
    <div>
      if is_member {
        <a href="/threads/{problem.id}">{topics.name(problem.topic)}</a>
      } else {
        <strong>{topics.name(problem.topic)}</strong>
      }
      <small>{say(:since(words.day(problem.started_on)))}</small>
      <small class.unanswered={not problem.is_answered}>
        {say(if problem.is_answered { :replied } else { :no_reply })}
      </small>
    </div>
    <span class="badge waiting">{words.wait(problem.days)}</span>
  </li>
}
