// The card that takes the report's place while a dish is being followed.
import icons { Icon }
import ../rules/clock { time_text }
import ../rules/dishes { Dish }
import ../rules/places { door }
import ../state/case_file
import ../state/detour
import ../state/journey
import ../state/progress
import ../state/viewpoint
import ./cards { Card }
import ./wording { dish_title, separator }

const excuses: List<Text> = [
  "to be polite", "under protest", "for the children", "only to taste", "under supervision",
  "as a favour", "to make room",
]

const refusals: List<Text> = ["“After you.”", "Admired, and passed on", "“Have they had any?”"]

pub view JourneyCard(dish: Dish) {
  live reached = dish.stops.find_last_where(stop => stop.minute <= viewpoint.whole_minute)

  task keep_stop_in_sight {
    run while not journey.is_browsing
    restart on @reached, journey.times_begun, viewpoint.frame

    if @reached is some(index) { Window.scroll_into_view("stop-{index}") }
  }

  <aside
    id={Card.journey.focus_id}
    class="caption"
    aria-label="A dish’s journey"
    tabindex="-1"
    autofocus
  >
    <h2>{dish_title(case_file.tonight, dish)}</h2>
    <div id={Card.journey.list_id} class="custody">
      <p class="origin">{origin(dish)}</p>
      <ol>
        for index, stop in dish.stops key index {
          <li id="stop-{index}">
            <button
              class="plain"
              aria-current={if @reached == index { "step" }}
              on.click={journey.skip_to(stop.minute)}
            >
              <time>{time_text(stop.minute)}</time>
              " "
              <b>{door(stop.place.house)}</b>
              " "
              <span>
                if index == 0 { "Set on the table" } else { {remark(dish, index)} }
              </span>
            </button>
          </li>
        }
      </ol>
      <Fate dish={dish}/>
    </div>
    <div class="row">
      <button class="primary" on.click={detour.end()}>"Back to the report"</button>
      <button on.click={if journey.is_playing { journey.pause() } else { journey.play() }}>
        <Icon name={if journey.is_playing { icons.pause } else { icons.play }}/>
        if journey.is_playing { "Pause" } else { "Play" }
      </button>
    </div>
  </aside>
}

fn origin(dish: Dish) -> Text {
  contents = "{dish.food.course.counted(dish.amount)} ({dish.food.label})"
  if dish.declared_by is some(house) { return "{contents}, declared by {door(house)}." }
  match progress.known_window(dish) {
    some(hers) => "{contents}, from {hers.family.cook}’s window."
    none => "{contents}, handed in by a child who did not stay."
  }
}

fn remark(dish: Dish, index: Size) -> Text {
  (stop, turn) = (dish.stops[index], dish.amount + index)
  if stop.eaten == 0 { return refusals[turn % refusals.size] }
  reason = if stop.minute == clock.sunset {
    "to break the fast"
  } else {
    excuses[turn % excuses.size]
  }

  "{dish.food.course.counted(stop.eaten)}, {reason}"
}

view Fate(dish: Dish) {
  manners = if dish.carried_home() == 1 { " Nobody would take the last one." } else { "" }

  <p class="fate">
    "{dish.eaten()} eaten.{manners} Sent home: "
    for i, parcel in dish.parcels key i {
      words = "{parcel.amount} to {door(parcel.house)}"
      {separator(i, dish.parcels.size)}
      if progress.doors_answer {
        <button class="link" on.click={detour.knock(parcel.house)}>{words}</button>
      } else {
        {words}
      }
    }
    "."
  </p>
}
