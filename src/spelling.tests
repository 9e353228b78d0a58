// Wherever a name has to be unique, two that read the same on a screen are the same name.
import calls { Edit, Seen }
import server/scenarios { Reply }
import ../share/shown
import ./account
import ./company { Company, place, times, with_example, with_paths }
import ./main { play }
import ./paths { Details }
import ./people
import ./sections { Assignment }
import ./traverses
import ./waypoints

table Gap     | text: Str {
  space       | " "
  two         | "  "
  tab         | "\t"
  line        | "\n"
  no_break    | "\u{a0}"
  braille     | "\u{2800}"
  hangul      | "\u{3164}"
  half_hangul | "\u{ffa0}"
  no_syllable | "\u{115f}\u{1160}"
  no_note     | "\u{1d159}"
  hieroglyphs | "\u{13441}\u{13442}"
}

table Unseen  | text: Str {
  nothing     | ""
  zero_width  | "\u{200b}"
  soft_hyphen | "\u{ad}"
  direction   | "\u{200e}"
  control     | "\u{7f}"
  annotation  | "\u{fff9}"
  object      | "\u{fffc}"
}

// A way to type or paste "Col Noir".
data Typing { gap: Gap, unseen: [Unseen; 3], is_padded: Bool, is_upper: Bool }

fn Typing.text(self) -> Text {
  [first, second, third] = @unseen.map(it => Text(it.text)) else never
  pad = if @is_padded { @gap.text } else { "" }
  typed = "{pad}Col{first}{@gap.text}No{second}ir{third}{pad}"
  if @is_upper { typed.upper_ascii() } else { typed }
}

type Naming =
  | account
  | invitation
  | waypoint
  | renamed_waypoint
  | new_place
  | section_end
  | side_path
  | renamed_path

fn give_name(team: Company, naming: Naming, name: Text) -> Reply {
  (id, plan) = (team.id, team.plan())
  match naming {
    :account => team.bo.post_call(Server.account.rename(Edit.of("bo", name)))
    :invitation => team.head.post_call(Server.people.invite(name, "cy@example.com", :guide))
    :waypoint => team.bo.post_call(team.dividing("Hut", "Peak", at: name, after: none))
    :renamed_waypoint => team.bo.post_call(
      Server.waypoints.update(id, team.waypoint("Peak"), Edit.of(place("Peak"), place(name)))
    )
    :new_place =>
      team.bo.post_call(team.adding_side_path("East", "Gully", "Hut", :new(place(name))))
    :section_end => {
      assignment = Assignment { name: "Far", guide_id: team.bo_id }
      team.head.post_call(Server.sections.add(id, Seen.of(plan.finish()), assignment, place(name)))
    }
    :side_path => team.bo.post_call(team.adding_side_path("East", name, "Hut", team.known("Road")))
    :renamed_path => {
      was = Details { name: "Hut track", times: times(60, 110) }
      renaming = Edit.of(was, Details { ..was, name })
      team.ann.post_call(Server.paths.update(id, team.path("Hut", "Road"), renaming))
    }
  }
}

// There's a guide, a waypoint and a second track from Hut to Road, all called Col Noir.
fn with_names_taken() -> Company {
  team = with_paths()
  _ = team.ann.send(Server.account.rename(Edit.of("ann", "Col Noir")))
  team.rename_waypoint(team.ann, "Col", "Col Noir")
  team.add_side_path(team.bo, "Col Noir", "Hut", team.known("Road"))
  team
}

test "a name that's taken is refused, however it's typed" (typing: Typing) with scenarios {
  set_time_limit(2m)
  play(() => {
    team = with_names_taken()
    for naming in Naming.all {
      // A second space is the likeliest slip, so it isn't left to chance.
      for name in [typing.text(), "Col  Noir"] {
        reply = give_name(team, naming, name)
        expect reply.status() == 400 and reply.contains("already")
      }
    }
  })
}

test "wherever a name is given, it has to show something, and can't override the direction"
    with scenarios {
  set_time_limit(2m)
  blanks = Gap.all.map(it => Text(it.text)) + Unseen.all.map(it => Text(it.text))
  overrides = "\u{202a}\u{202b}\u{202c}\u{202d}\u{202e}\u{2066}\u{2067}\u{2068}\u{2069}"
  var names = blanks.map(blank => "{blank}\u{34f} {blank}")
  for letter in overrides.chars { names.push("Col {letter}rioN") }

  play(() => {
    team = with_paths()
    for name in names {
      for naming in Naming.all { expect give_name(team, naming, name).status() == 400 }
      expect team.head.post_call(Server.traverses.create("Other", 60, place(name))).status() == 400
    }
  })
}

test "a name counts as the one that the page shows for it, whatever character it has" {
  for code in 0..0x3200 {
    name = "Col{Char(code)}Noir"
    expect key(shown.name(name)) == key(name)
  }
}

test "a name that reads differently is accepted" with scenarios {
  play(() => {
    team = with_names_taken()
    naming = Naming.all[each(0..Naming.all.size)]
    name = each("ColNoir", "Côl Noir", "דנה\u{200f} کوه\u{200c}ها")
    expect give_name(team, naming, name).status() == 200
  })
}

test "Cy can't pass for Ann, or go without a name" with scenarios {
  play(() => {
    (_, cy) = with_example()
    for name in ["Ann\u{2800}", "\u{202e}nnA\u{202c}", "\u{3164}", "\u{2800}"] {
      expect cy.post_call(Server.account.rename(Edit.of("cy", name))).status() == 400
    }

    expect cy.send(Server.account.rename(Edit.of("cy", "דנה"))) == "דנה"
  })
}

test "a blank doesn't make a place or a path different, but a look-alike letter does"
    with scenarios {
  play(() => {
    (team, _) = with_example()
    expect team.rename_waypoint(team.bo, "Wind Gap", "Silberhorn\u{2800}") fails e
      and e.message.contains("already")

    cable_car = team.known("Cable car")
    expect team.add_side_path(team.bo, "Supply track\u{2800}", "Falken Hut", cable_car) fails e
      and e.message.contains("already")

    team.rename_waypoint(team.bo, "Wind Gap", "Silberh\u{43e}rn")
  })
}
