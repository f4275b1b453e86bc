// Which target a phrase such as "the wounded ally" finds, when a condition gave the adjective.

import ./pronoun_model { Verdict, parser_verdict }
import ./record { Target }
import ./samples { earlier, phrases, readings, refusal, refused_words, skirmish, wordings }

test "the wounded ally could be one that a condition found wounded" {
  text = "Choose a wounded ally and an ally. If the second ally is wounded, heal the wounded ally"
  expect phrases(text) == ["the first ally", "the second ally"]
}

test "the wounded ally could be one that an otherwise needs to be wounded" {
  start = "Choose a wounded ally and an ally. Unless the second ally is wounded, pass."
  expect phrases("{start} Otherwise, heal the wounded ally")
    == ["the first ally", "the second ally"]
  expect refusal(
    "Choose two allies. If they aren't wounded, pass. Otherwise, heal the wounded allies"
  ).ends_with("has no earlier target that it could mean")
}

test "the wounded ally is refused outside the sentence that needed it to be wounded" {
  text =
    "Choose an ally. If it is wounded, heal it. {each("Otherwise, move", "Move")} the wounded ally"
  expect refused_words(text) == "the wounded ally"
  expect refusal(text).ends_with(`Repeat the condition, or write "that ally" if "an ally" is meant`)
}

test "the wounded ally is accepted where it has to be wounded" {
  expect refusal(
    each(
      "Choose an ally. If it is wounded, heal the wounded ally",
      "Choose an ally. Unless it is wounded, move it. Otherwise, heal the wounded ally",
      "Choose a wounded ally. If you have 2 gold, heal it. Otherwise, move the wounded ally",
    )
  ) == "accepted"
}

test "a sentence still needs its adjective after if you do" {
  expect wordings(
    "Choose an ally. If it is wounded, you may pay 1 gold. If you do, heal the wounded ally"
  )
    == (
      "Choose an ally. If that ally is wounded, you may pay 1 gold to heal that ally.",
      "Choose 1 ally. If it is wounded, may pay 1 gold → heal that ally.",
    )
}

// The ways that an ability can say something about one of its allies.
table Remark | words: Str                        | says_wounded: Bool {
  nothing    | ""                                | false
  wounded    | "If WHO is wounded, pass. "       | true
  trailing   | "Pass if WHO is damaged. "        | true
  not_unhurt | "Pass unless WHO isn't wounded. " | true
  unhurt     | "If WHO is not wounded, pass. "   | false
  unless     | "Unless WHO is wounded, pass. "   | false
  tapped     | "If WHO is tapped, pass. "        | false
}

test "an adjective finds every target that the text has said it of" (allies: [(Bool, Remark); 3]) {
  var choices = "", remarks = "", wounded = List<Target>()
  for at, (is_chosen_wounded, remark) in allies {
    choices += if is_chosen_wounded { "Choose a wounded ally. " } else { "Choose an ally. " }
    remarks += remark.words.replace("WHO", "the {["first", "second", "third"][at]} ally")
    if is_chosen_wounded or remark.says_wounded { wounded.push(earlier(at + 1)) }
  }

  verdict = parser_verdict(skirmish(), "{choices}{remarks}Heal ", "the damaged ally", :heal)
  if wounded.size == 1 and not allies.any(((is_chosen_wounded, _)) => is_chosen_wounded) {
    expect verdict is :may_lack_adjective
    return
  }

  meanings: List<Target?> = match verdict {
    :means(target) => [target]
    :readings(readings) => readings.map(reading => reading.1)
    else => []
  }

  expect meanings.size == wounded.size and wounded.all(target => meanings.has(target))
}

// The start of the sentence that has the phrase. `needs_wounded` is whether the rest of it only
// happens to a wounded ally, and `says_wounded` whether any of it does.
table Lead         | words: Str                                  | says_wounded: Bool        | needs_wounded: Bool {
  plain            | "heal "                                     | false                     | false
  wounded          | "if WHO is wounded, pass, then heal "       | true                      | true
  second_condition | "pass, then if this is tapped and WHO is wounded, pass or heal " | true | true
  paid             | "if WHO is wounded, pay 1 gold. If you do, heal " | true                | true
  tapped           | "if WHO is tapped, heal "                   | false                     | false
  unhurt           | "unless WHO is wounded, heal "              | false                     | false
  then             | "if WHO is wounded, pass. Then heal "       | true                      | false
  else_unhurt      | "if WHO is wounded, pass. Otherwise, heal " | true                      | false
  else_wounded     | "pass unless WHO is wounded. Otherwise, pass and heal " | true          | true
  after_else       | "if WHO isn't wounded, pass. Otherwise, pass. Heal " | true             | false
  declined         | "you may pass. If you don't, heal "         | false                     | false
}

test "an adjective only picks a target that's sure to have it" {
  game = skirmish()
  (thing, who, is_group) =
    each(("an ally", "that ally", false), ("two allies", "those allies", true))
  is_chosen_wounded = each(false, true)
  chosen: Text = if is_chosen_wounded {
    thing.replace("an ", "a ").replace(" ", " wounded ")
  } else {
    thing
  }

  phrases: List<Text> = if is_group {
    ["the wounded allies", "those damaged allies", "the first group of wounded allies"]
  } else {
    [
      "the wounded ally",
      "that damaged ally",
      "the first wounded ally",
      "the 1st single wounded ally",
    ]
  }

  for remark in Remark.all {
    for lead in Lead.all {
      start = "Choose {chosen}. {remark.words}{lead.words}".replace("WHO", who)

      // A group can't follow "unless", and isn't all wounded just because one of them is.
      if is_group and (start.lower_ascii().contains("unless") or lead is :after_else) { continue }
      for phrase in phrases {
        verdict: Verdict = if is_chosen_wounded or lead.needs_wounded {
          :means(earlier(1))
        } else if remark.says_wounded or lead.says_wounded {
          :may_lack_adjective
        } else {
          :nothing_to_mean
        }

        expect (start, phrase, parser_verdict(game, start, phrase, :heal))
          == (start, phrase, verdict)
      }
    }
  }
}
