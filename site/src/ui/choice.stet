// The control for who reconsiders each night.
import ../rules/night { Who }
import ../story { who_at_first }

pub var who = who_at_first

pub fn choose(chosen: Who) { @who = chosen }

pub table label(option: Who) -> Str {
  :nobody     => "Nobody"
  :one_in_ten => "One in ten"
  :everyone   => "Everyone"
}

pub view WhoReconsiders() {
  <div class="who">
    <span id="who-title">"Who reconsiders each night"</span>
    <div class="segmented" role="group" aria-labelledby="who-title">
      for option in Who.all {
        <button class="small" aria-pressed={option == @who} on.click={choose(option)}>
          {label(option)}
        </button>
      }
    </div>
  </div>
}
