// The next trouble on each route, what could be done about the selected rider's, and the deposits
// that could be skipped.
import icons { Drawing, Icon }
import ../advice_wording {
  minutes_text, suggestion_text, suggestion_title, warning_text, warning_title,
}
import ../console { Offer }
import ../rules/day { cutoff_time, minutes_for_transfer }
import ../rules/forecast { Step }
import ../rules/rider { Rider }
import ../rules/suggestion { Remedy, Suggestion }
import ../wording { clock }

pub view LookAhead() {
  <section class="look-ahead panel" aria-label="Look-ahead" tabindex="-1">
    <h2 class="eyebrow">"Look-ahead"</h2>
    for index, rider in console.day.riders key index {
      forecast = console.forecasts[index]
      if forecast.first_trouble() is some(step) {
        <Warning index={index} rider={rider} step={step}/>
      } else if forecast.undelivered_count() > 0 {
        <p class="cut-short rider-{index}">
          <Icon name={icons.clock}/>
          <span>
            <b>{rider.name}</b>" will be called in with {forecast.undelivered_count()} undelivered"
          </span>
        </p>
      } else {
        <p class="clear rider-{index}">
          <Icon name={icons.circle_check}/>
          <b>{rider.name}</b>
          if rider.route.is_empty() { " has no more stops" } else { " has a clear route" }
        </p>
      }
      if console.skips[index] is some(skip) {
        <div class="skip rider-{index}" class.stopped={rider.is_stopped()}>
          <Choice index={index} offer={:skip(index)} suggestion={skip}/>
        </div>
      }
    }
  </section>
}

view Warning(index: Size, rider: Rider, step: Step) {
  live is_open = index == console.selected

  <div class="alarm rider-{index}" class.stopped={rider.is_stopped()}>
    <button class="plain summary" aria-expanded={@is_open} on.click={console.select(index)}>
      <Icon name={if rider.is_stopped() { icons.octagon_alert } else { icons.triangle_alert }}/>
      <span class="lines">
        <span class="whose">
          <b>{rider.name}</b>
          if rider.is_stopped() { " is stopped" } else { " at {clock(step.minute)}" }
          if not @is_open { <span class="open">"See fixes"</span> }
        </span>
        <strong>{warning_title(step)}</strong>
      </span>
    </button>
    if @is_open { <Fixes index={index} rider={rider} step={step}/> }
  </div>
}

view Fixes(index: Size, rider: Rider, step: Step) {
  <div class="fixes">
    <p class="why">{warning_text(console.day.riders, rider, step)}</p>
    if rider.transfer_to_ask_for() is not none {
      <button class="plain fix transfer" on.click={console.give(:ask_for_transfer(index))}>
        <Icon name={icons.smartphone}/>
        <b>"Ask for a transfer"</b>
        <span class="detail">"Takes {minutes_for_transfer} minutes, and not everyone can."</span>
      </button>
    }
    for position, suggestion in console.suggestions key position {
      <Choice index={index} offer={:fix(position)} suggestion={suggestion}/>
    }
    if console.suggestions.is_empty() and step.partner_stuck_in is none {
      <p class="why no-fix">
        "No fix has been found. One may turn up as the pouches change, "
        "or the customer may agree to a transfer at the door."
      </p>
    }
  </div>
}

fn icon_for(remedy: Remedy) -> Drawing {
  match remedy {
    :deposit => icons.landmark
    :reorder(_, _) => icons.arrow_up_down
    :meeting => icons.handshake
    :call_off_meeting | :cancel_hub_call => icons.ban
    :top_up(_) => icons.banknote
    :hub_call(_) => icons.vault
    :take_back(_) => icons.undo_2
    :skip_deposit(_) => icons.skip_forward
  }
}

view Choice(index: Size, offer: Offer, suggestion: Suggestion) {
  live detail = suggestion_text(console.day.riders, suggestion)

  // By the second half of a double click, this button may be showing the next suggestion.
  fn apply(event: PointerEvent) {
    if event.click_count <= 1 { console.give(suggestion.order()) }
  }

  <button
    class="plain fix"
    on.click={apply(event)}
    on.pointerenter={console.show_preview(offer)}
    on.pointerleave={console.show_preview(none)}
    on.focus={console.show_preview(offer)}
    on.blur={console.show_preview(none)}
  >
    <Icon name={icon_for(suggestion.remedy)}/>
    <b>{suggestion_title(console.day.riders, index, suggestion)}</b>
    if not @detail.is_empty() { <span class="detail">{@detail}</span> }
    <span class="effects">
      if offer is :fix(_) {
        if suggestion.clears_route() {
          <span class="badge success">"Clears the route"</span>
        } else if suggestion.troubles_left > 0 {
          <span class="badge warning">
            "{suggestion.troubles_left.with_noun("problem", "problems")} left"
          </span>
        }
      }
      if suggestion.undelivered > 0 {
        <span class="badge danger">
          "{suggestion.undelivered} undelivered at {clock(cutoff_time)}"
        </span>
      }
      <span class="badge">{minutes_text(suggestion.extra_minutes)}</span>
      if suggestion.extra_late > 0 {
        <span class="badge danger">"{suggestion.extra_late} more late"</span>
      }
    </span>
  </button>
}
