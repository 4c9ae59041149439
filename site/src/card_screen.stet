// A judge's scorecard, which is made to be used with one hand on a phone.
import icons { Icon }
import widgets/dialog
import ../../share/flavors { with_note }
import ../../src/contests
import ../../src/scoring { Flight, Mark }
import ./contest_frame { ContestFrame }
import ./drawings { Glass }
import ./glass_panel { GlassPanel }

view CardScreen(id: Text) at "/contests/{id}/card" in ContestFrame {
  live card = await Server.scoring.card(id)
  live contest = await Server.contests.get(id)

  // A score or a flavor shows as soon as it's tapped, and goes back if it can't be saved.
  live marks = @card.marks.map(saved => {
    var mark = copy saved
    for call in Server.scoring.score.pending {
      if call.args.contest_id == id and call.args.code == mark.code { mark.score = call.args.score }
    }

    for call in Server.scoring.note.pending {
      if call.args.contest_id == id and call.args.code == mark.code {
        mark.flavors = with_note(mark.flavors, call.args.flavor, call.args.is_noticed)
      }
    }

    mark
  })

  if @contest.stage is :preparing {
    <div class="empty">
      <Glass label="?"/>
      <p>"You're on the panel. The glasses will appear here when the steward opens the tasting."</p>
    </div>
  } else {
    if @contest.stage is :tasting {
      if @card.flight is some(flight) {
        <h2 class="flight-name" aria-live="polite">"Flight {flight.number} of {flight.count}"</h2>
      }
      <HandIn
        contest_id={id}
        marks={@marks}
        has_handed_in_flight={@card.has_handed_in_flight}
        flight={@card.flight}
      />
    } else {
      <div class="hand-in">
        <p>"The contest has closed."</p>
        <a class="button primary" href="/contests/{id}/consistency">
          "See how consistent you were"
        </a>
      </div>
    }
    <Tray
      key={@card.flight?.number else 0}
      contest_id={id}
      marks={@marks}
      is_locked={@card.has_handed_in_flight}
    />
  }
}

view HandIn(contest_id: Text, marks: List<Mark>, has_handed_in_flight: Bool, flight: Flight?) {
  live scored = marks.count(mark => mark.score is not none)

  <div class="hand-in">
    if has_handed_in_flight {
      <p role="status">
        <strong>"Handed in."</strong>
        if flight is some(at) and at.number < at.count {
          " Rest your palate. The next flight will appear here when it's served."
        } else {
          " The results come at closing."
        }
      </p>
      <button on.click={await Server.scoring.take_back(contest_id, flight)}>"Take it back"</button>
    } else {
      <div>
        <p role="status">"{@scored} of {marks.size} glasses scored"</p>
        <progress value={@scored} max={marks.size} aria-label="Glasses scored"></progress>
      </div>
      <button
        id="hand-in"
        class.primary={@scored == marks.size}
        disabled={@scored < marks.size}
        on.click={await hand_in(contest_id, marks, flight)}
      >
        if flight is none { "Hand in my card" } else { "Hand in this flight" }
      </button>
    }
  </div>
}

fn hand_in(contest_id: Text, marks: List<Mark>, flight: Flight?) {
  if flight is some(at) and at.is_next_served {
    question = "Hand in flight {at.number} for good?"
    detail =
      "Flight {at.number + 1} has been served, so you'll go straight to it, and can't come back."
    if not await dialog.confirm(question, detail: detail, accept: "Hand it in") { return }
  }

  await Server.scoring.hand_in(contest_id, marks, flight)
}

// The card's glasses, and the one that's being tasted. It starts at the first that has no score.
view Tray(contest_id: Text, marks: List<Mark>, is_locked: Bool) {
  var position = marks.find_where(mark => mark.score is none) else 0

  action turn_to(next: Size) {
    @position = next
    Window.scroll_into_view("glass-{next}")
    Window.focus("tasting")
  }

  // On a phone, a glass that was skipped and the button that hands in are both out of sight by now.
  action finish() {
    if marks.find_where(mark => mark.score is none) is some(skipped) { return turn_to(skipped) }
    Window.focus("hand-in")
  }

  <div class="scorecard">
    <div class="tray" role="group" aria-label="Glasses">
      for i, mark in marks {
        <button
          id="glass-{i}"
          class="plain"
          aria-label="Glass {mark.code}, {mark.score.map(it => Text("scored {it}")) else "not scored"}"
          aria-pressed={i == @position}
          on.click={@position = i}
        >
          <Glass label="{mark.code}"/>
          <span class="tray-score" class.blank={mark.score is none}>
            if mark.score is some(score) { "{score}" } else { "–" }
          </span>
        </button>
      }
    </div>
    if marks.get(@position) is some(mark) {
      <div id="tasting" class="card stack" tabindex="-1">
        <GlassPanel contest_id={contest_id} mark={mark} is_locked={is_locked}/>
        <div class="row">
          <button disabled={@position == 0} on.click={turn_to(@position - 1)}>
            <Icon name={icons.arrow_left}/>
            "Previous"
          </button>
          if @position + 1 < marks.size {
            <button class="end" on.click={turn_to(@position + 1)}>
              "Next glass"
              <Icon name={icons.arrow_right}/>
            </button>
          } else if not is_locked {
            <button class="end" on.click={finish()}>"Finish" <Icon name={icons.check}/></button>
          }
        </div>
      </div>
    }
  </div>
}
