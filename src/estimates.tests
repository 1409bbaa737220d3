// What the real service learns of costs, and expects to fit.
import server/scenarios
import ./clients { all_on, tells, with_site }

with scenarios

test "guesses that add up to well over the whole don't keep off a feature that fits" {
  with_site(site => {
    for (name, cost) in [("recipes", 40), ("search", 50), ("photos", 50), ("comments", 50)] {
      site.record(name, cost)
    }

    site.rank(["recipes", "search", "photos", "comments"])
    site.serve_alone(0, 15, load: 200, revision: 1)
    site.serve_alone(30, 30, load: 75, revision: 1)
    for name in ["photos", "comments"] {
      expect site.get("costs").json_at("costs.{name}.0.load.saves_percent") == "40.63"
    }

    if each(true, false) {
      site.serve_alone(45, 135, load: 30, revision: 1)
      expect site.serve_alone(150, 150, load: 30, revision: 2).text_at("modes.photos") == "full"
    } else {
      site.serve_alone(45, 600, load: 60, revision: 1)
    }
  })
}

test "a load under 10 teaches nothing, though it's listed as the change's `after`" {
  with_site(site => {
    lull = each(2, 10)
    for (seconds, load) in [(0, 100), (15, 70), (30, lull)] { site.at(seconds, "a", load) }

    expect site.get("changes").int_at("changes.0.after.load_percent") == lull
    learned = site.get("costs").json_at("costs.comments.0.load")
    if lull == 10 {
      expect learned == `{"saves_percent":60.00,"measurements":1}`
    } else {
      expect learned == `{"saves_percent":30.00,"measurements":0}`
      site.serve_alone(45, 120, load: 30, revision: 1)
      expect tells(site.at(135, "a", 30), 2, all_on)
    }
  })
}
