// The panel beside the map.
import ../rules/night { Who }
import ./chart { Commute }
import ./choice { WhoReconsiders }
import ./figures
import ./follower { Follower }
import ./notes { NotebookButton }
import ./sharing { CopyLink, LinkLimit }
import ./teacher { Teacher }

table nightly_habit(who: Who) -> Str {
  :nobody     => "Nobody looks for a quicker way."
  :one_in_ten => "Each night, a few look for a quicker way."
  :everyone   => "Each night, they all look for a quicker way."
}

pub view Panel() {
  <aside class="panel">
    <header>
      <h1>"One Road " <em>"Too Many"</em></h1>
      <p class="muted">"50,000 people drive to work. {nightly_habit(choice.who)}"</p>
      <div class="row"><NotebookButton/><CopyLink/></div>
    </header>
    <WhoReconsiders/>
    <LinkLimit/>
    <Teacher/>
    <Today/>
    <Commute/>
    <Legend/>
    <Follower/>
  </aside>
}

view Today() {
  now = figures.now

  <section class="today">
    <h2><span>"Day {now.day}"</span><time>{now.time}</time></h2>
    <div class="shares" aria-hidden="true">
      <i class="at-home" style.flex-grow={now.at_home}></i>
      <i class="driving" style.flex-grow={now.driving}></i>
      <i class="at-work" style.flex-grow={now.at_work}></i>
    </div>
    <dl>
      <div class="at-home"><dt>"at home"</dt><dd>{now.at_home.with_commas()}</dd></div>
      <div class="driving"><dt>"driving"</dt><dd>{now.driving.with_commas()}</dd></div>
      <div class="at-work"><dt>"at work"</dt><dd>{now.at_work.with_commas()}</dd></div>
    </dl>
    if now.day > 1 {
      <p class="muted">"{now.switched.with_noun("driver", "drivers")} took a new route today"</p>
    }
  </section>
}

view Legend() {
  <ul class="legend">
    <li><i class="moving"></i>"Moving cars"</li>
    <li><i class="glow longer"></i>"Longer commute"</li>
    <li><i class="queuing"></i>"Queuing cars"</li>
    <li><i class="glow shorter"></i>"Shorter commute"</li>
    <li class="note">"Glows and minutes on the map are compared with no change."</li>
  </ul>
}
