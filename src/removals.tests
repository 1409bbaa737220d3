// What the real service does when a feature is removed, or recorded again.
import server/scenarios { power_loss, start }
import ./clients { Site, all_on, no_comments, recipes_only, tells, with_site }

with scenarios

const search_on = `{"recipes":"full","search":"full"}`
const search_off = `{"recipes":"full","search":"off"}`

fn Site.remove_comments(edit self, seconds: Int) {
  @wait_until(seconds)
  @remove("comments")
}

fn Site.record_comments(edit self, seconds: Int) {
  @wait_until(seconds)
  @record("comments", 30)
}

fn Site.search_measurements(self) -> Int {
  @get("costs").int_at("costs.search.0.load.measurements")
}

test "a removal makes no change, and doesn't put off a settled member's relief" {
  with_site(pool: "web", site => {
    site.at(0, "a", 100)
    for seconds in 15..=45 by 15 {
      site.at(seconds, "a", 70)
      site.at(seconds + 1, "b", 70)
    }

    site.remove_comments(55)
    expect tells(site.at(60, "a", 70), 1, search_on)
    expect site.get("changes").int_at("changes.size") == 1
    expect tells(site.at(61, "b", 150), 2, search_off)
    expect site.get("changes").text_at("changes.0.kind") == "dimmed"
  })
}

test "a removal doesn't start another feature's trial over" {
  with_site(site => {
    expect tells(site.at(0, "a", 140), 1, recipes_only)
    site.serve_alone(15, 30, load: 70, revision: 1)
    site.serve_alone(45, 120, load: 20, revision: 1)
    expect site.serve_alone(135, 240, load: 20, revision: 2).json_at("modes") == no_comments
    site.remove_comments(250)
    expect tells(site.at(255, "a", 20), 2, search_on)
    expect site.shown("on_trial") == "null"

    site.serve_alone(270, 345, load: 20, revision: 2)
    expect tells(site.at(360, "a", 100), 3, search_off)
    expect site.get("changes").text_at("changes.0.kind") == "dimmed"
    expect site.shown("waits") == `{}`
  })
}

test "the change that switched a removed feature off teaches nothing, and it returns in full" {
  with_site(site => {
    expect tells(site.at(0, "a", 140), 1, recipes_only)
    site.remove_comments(5)
    site.serve_alone(15, 30, load: 70, revision: 1)
    expect site.search_measurements() == 0
    site.record_comments(40)
    expect site.at(45, "a", 20).text_at("modes.comments") == "full"
  })
}

test "nor does it teach if another member saw the removal, and the feature is back by then" {
  with_site(pool: "web", site => {
    expect tells(site.at(0, "a", 140), 1, recipes_only)
    site.remove_comments(5)
    expect tells(site.at(10, "b", 70), 1, search_off)
    if each(false, true) { site.record_comments(20) }
    power_loss()
    start([])
    expect site.at(30, "a", 70).int_at("revision") == 1 and site.search_measurements() == 0
    expect site.get("changes").int_at("changes.0.after.load_percent") == 70
  })
}

test "a change that's made after a removal is measured as usual" {
  with_site(pool: "web", site => {
    expect tells(site.at(0, "a", 100), 1, no_comments)
    site.remove_comments(20)
    expect tells(site.at(30, "a", 100), 2, search_off)
    expect tells(site.at(60, "a", 70), 2, search_off) and site.search_measurements() == 1
  })
}

// ## Recording it again

test "a feature gets its rank back, unless the ranking was replaced in between" {
  with_site(site => {
    site.remove("search")
    is_replaced = each(true, false)
    if is_replaced { site.rank(["recipes", "comments"]) }
    site.record("search", 20)

    (order, modes) = if is_replaced {
      (`["recipes","comments","search"]`, `{"recipes":"full","comments":"full","search":"off"}`)
    } else {
      (`["recipes","search","comments"]`, `{"recipes":"full","comments":"off","search":"full"}`)
    }

    expect site.get("ranking").json_at("order") == order and tells(site.at(0, "a", 90), 1, modes)
  })
}

test "with no check-in in between, it keeps its mode and its pending measurement" {
  with_site(site => {
    site.at(0, "a", 100)
    site.at(15, "a", 70)
    site.remove_comments(20)
    site.record("comments", 2)
    expect tells(site.at(30, "a", 70), 1, no_comments)
    expect site.get("costs").json_at("costs.comments.0.load")
      == `{"saves_percent":16.00,"measurements":1}`
  })
}

test "once a check-in has seen it removed, recording it again makes no revision" {
  with_site(site => {
    site.at(0, "a", 100)
    site.remove_comments(5)
    site.at(15, "a", 70)
    site.record_comments(20)
    expect tells(site.at(30, "a", 70), 1, all_on)
    expect site.get("changes").int_at("changes.size") == 1
  })
}
