// What the real service learns of costs, and expects to fit.
import server/scenarios
import ./clients { Site, all_on, tells, with_site }

with scenarios

// Adds photos, and raises the guesses until they add up to 190%.
fn Site.guess_too_high(self) {
  for (name, cost) in [("recipes", 40), ("search", 50), ("photos", 50), ("comments", 50)] {
    @record(name, cost)
  }

  @rank(["recipes", "search", "photos", "comments"])
}

// What switching a feature off is thought to save of the load.
fn Site.saving(self, name: Str) -> Text {
  @get("costs").json_at("costs.{name}.0.load.saves_percent")
}

test "guesses that add up to well over the whole don't keep off a feature that fits" {
  with_site(site => {
    site.guess_too_high()
    site.serve_alone(0, 15, load: 200, revision: 1)
    site.serve_alone(30, 30, load: 75, revision: 1)
    expect site.saving("photos") == "40.63" and site.saving("comments") == "40.63"

    if each(true, false) {
      site.serve_alone(45, 135, load: 30, revision: 1)
      expect site.serve_alone(150, 150, load: 30, revision: 2).text_at("modes.photos") == "full"
    } else {
      site.serve_alone(45, 600, load: 60, revision: 1)
    }
  })
}

test "a measurement is a share of the whole less what was saved, however high the guesses are" {
  with_site(site => {
    site.guess_too_high()
    expect site.serve_alone(0, 15, load: 100, revision: 1).json_at("modes")
      == `{"recipes":"full","search":"full","comments":"off","photos":"full"}`
    expect site.at(30, "a", 100).json_at("modes")
      == `{"recipes":"full","search":"full","comments":"off","photos":"off"}`
    expect site.saving("comments") == "25.00"

    // That's halfway from 50 to two fifths of 75.
    site.serve_alone(45, 60, load: 60, revision: 2)
    expect site.saving("photos") == "40.00"
  })
}

test "a feature that costs nothing only goes when no plan is enough" {
  with_site(site => {
    site.record("badge", 0)
    site.rank(["recipes", "search", "comments", "badge"])
    (load, modes) = each(
      (200, `{"recipes":"full","search":"off","comments":"off","badge":"off"}`),
      (100, `{"recipes":"full","search":"full","comments":"off","badge":"full"}`),
    )

    expect tells(site.at(0, "a", load), 1, modes)
  })
}

test "a load under 10 teaches nothing, though it's listed as the change's `after`" {
  with_site(site => {
    lull = each(2, 10)
    for (seconds, load) in [(0, 100), (15, 70), (30, lull)] { site.at(seconds, "a", load) }

    expect site.get("changes").int_at("changes.0.after.load_percent") == lull
    learned = site.get("costs").json_at("costs.comments.0.load")
    if lull == 10 {
      expect learned == `{"saves_percent":60.00,"measurements":1}`
    } else {
      expect learned == `{"saves_percent":30.00,"measurements":0}`
      site.serve_alone(45, 120, load: 30, revision: 1)
      expect tells(site.at(135, "a", 30), 2, all_on)
    }
  })
}
