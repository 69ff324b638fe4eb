// What a pouch will hold after each stop: its value against the limit, and its small notes.
import ../rules/cash { Cash, Note }
import ../rules/forecast { Step }
import ../rules/pouch { Pouch }
import ../wording { naira }

// The height of the part that has the bars, in pixels.
const plot_height = 68

// How far up that the limit is. It leaves room for a payment that would go over the limit.
const limit_percent = 75

pub view PouchChart(pouch: Pouch, steps: [Step]) {
  <figure class="chart" aria-label="The pouch after each stop">
    <div class="limit" style.top="{(100 - limit_percent) * plot_height / 100}px">
      <span>"Limit {naira(pouch.limit)}"</span>
    </div>
    <div class="column key">
      <span class="plot" style.height="{plot_height}px"></span>
      <span class="step">"Stop"</span>
      for note in Note.all[1..] { <span class="note-{note.name}">{naira(note.value)}</span> }
    </div>
    <Column label="Now" notes={pouch.notes} limit={pouch.limit}/>
    for position, step in steps key position {
      <Column label="{position + 1}" notes={step.notes} limit={pouch.limit} step={step}/>
    }
  </figure>
}

view Column(label: Str, notes: Cash, limit: Int, step: Step? = none) {
  <div
    class="column"
    class.trouble={step?.is_trouble() else false}
    role="group"
    aria-label={if step is none { label } else { "After stop {label}" }}
    tabindex="0"
    data-tip="{naira(notes.total())} in the pouch"
  >
    <span class="plot" style.height="{plot_height}px">
      if step?.outlook is some(:trouble(:over_limit(would_hold))) {
        <span class="excess" style.height="{min(100, limit_percent * would_hold / limit)}%"></span>
      }
      <span class="bar" style.height="{limit_percent * notes.total() / limit}%"></span>
    </span>
    <span class="step">{label}</span>
    for note in Note.all[1..] {
      <span class="left note-{note.name}" class.none={notes.count(note) == 0}>
        "{notes.count(note)}"
      </span>
    }
  </div>
}
