// A planner's own plans, and the CSV file that lists them.
import csv
import unicode { name_key }
import ./corridor { Corridor }
import ./holding { Plan, Post, Rule }
import ./sheet

data PostRecord { plan: Text, station: Text, rule: Text }
PostRecord is csv.Csv

pub table Flaw     | message: Str {
  no_rows          | "the file has no plans"
  blank_name       | "the plan has no name"
  unknown_station  | "the stations file has no such station"
  unknown_rule     | "the rule has to be timetable, 60%, 80%, headway or midway"
  repeated_station | "the plan has this station twice"
  never_station    | "a plan can't hold at a station that's marked never"
  last_station     | "a plan can't hold at the last station"
}

pub data InvalidPlans { flaw: Flaw, plan: Text = "", station: Text = "" }

pub InvalidPlans is Shown {
  fn text(self) -> Text {
    var place = ""
    if not @plan.is_blank() { place.add("plan \"{@plan}\": ") }
    if not @station.is_blank() { place.add("{@station}: ") }
    "{place}{@flaw.message}"
  }
}

// A plan's rows so far, and its name as it was first spelt.
data Draft { name: Text, posts: List<Post> = [] }

pub spec fn are_allowed(posts: [Post], corridor: Corridor) -> Bool {
  every post in posts {
    post.station < corridor.stations.size - 1 and corridor.stations[post.station].mark is not :never
  }
}

// Returns the plans in the order that the file first names them, each with its posts down the line.
pub fn parse(text: Str, corridor: Corridor) -> List<Plan> {
  claim if succeeds {
    every plan in result { are_allowed(plan.posts, corridor) }
  }

  var positions = Map<Text, Size>(), drafts = Map<Text, Draft>()
  for at, station in corridor.stations { positions[name_key(station.name)] = at }

  for record in sheet.decode<PostRecord>(text).records {
    invariant every _, draft in drafts { are_allowed(draft.posts, corridor) }

    edit draft = drafts.get_or_insert(name_key(record.plan), Draft { name: record.plan })
    at = positions.get(name_key(record.station))
      else fail InvalidPlans { flaw: :unknown_station, plan: draft.name, station: record.station }
    draft.add(at, record.rule, corridor) catch Flaw(flaw) {
      fail InvalidPlans { flaw, plan: draft.name, station: corridor.stations[at].name }
    }
  }

  if drafts.is_empty() { fail InvalidPlans { flaw: :no_rows } }
  drafts.values().map(draft => Plan {
    origin: :given(draft.name),
    posts: draft.posts.sorted_by(post => post.station),
  })
}

fn Draft.add(edit self, station: Size, word: Str, corridor: Corridor) {
  if name_key(@name).is_empty() { fail Flaw.blank_name }
  rule = Rule.all.first_where(rule => rule.word == name_key(word)) else fail Flaw.unknown_rule
  if @posts.any(post => post.station == station) { fail Flaw.repeated_station }
  if corridor.stations[station].mark is :never { fail Flaw.never_station }
  if station == corridor.stations.size - 1 { fail Flaw.last_station }
  @posts.push(Post { station, rule })
}
