// Every correction to the manual, with the classes that it covers.
import widgets/tabs
import ../../src/corrections { Correction }
import ./catching_up { AffectedClasses, Due, GoOverDialog }
import ./changes { Changes }
import ./layout { Shell }
import ./parts { FlaggedBy, LessonLink, RevisionStamp, WrongSince }

table Pile | label: Str                   | if_empty: Str {
  open     | "Still to go over"           | "Every class in the register is caught up."
  left     | "Left with archived classes" | "A correction moves here if only archived classes still owe it."
  settled  | "Settled"                    | "A correction moves here once no class owes it."
}

view CorrectionsScreen(edit pile: Pile = :open) at "/corrections" in Shell {
  live all = await Server.corrections.list()
  live shown = @all.filter(correction => pile_of(correction) == @pile)
  var going_over: Due? = none

  <title>"Corrections"</title>
  <header><hgroup><p class="eyebrow">"Errata"</p><h1>"Corrections"</h1></hgroup></header>
  <tabs.Tabs
    id="piles"
    aria-label="Kinds of correction"
    items={Pile.all}
    selected={@pile}
    on.select={@pile = value}
  >
    view label(tab) {
      "{tab.label} ({@all.count(correction => pile_of(correction) == tab)})"
    }
  </tabs.Tabs>
  <tabs.Panel id="piles">
    if @shown.is_empty() { <p class="empty">{@pile.if_empty}</p> }
    <ul class="entries">
      for correction in @shown key (correction.lesson, correction.revision.number) {
        <CorrectionEntry correction={correction} on.go_over={@going_over = value}/>
      }
    </ul>
  </tabs.Panel>
  if @going_over is some(due) {
    <GoOverDialog opened={due} all={@all} on.close={@going_over = none}/>
  }
}

fn pile_of(correction: Correction) -> Pile {
  // It's settled exactly when no class owes it, whether that class is in the register or not.
  claim (result == :settled) == every it in correction.classes { not it.is_outstanding }
  claim (result == :open)
    == any it in correction.classes { it.is_outstanding and not it.class.is_archived }

  owing = correction.classes.filter(it => it.is_outstanding)
  if owing.is_empty() { return :settled }
  if owing.all(it => it.class.is_archived) { :left } else { :open }
}

view CorrectionEntry(correction: Correction, on.go_over: Due) {
  live revision = correction.revision

  <li class="entry paper is-correction">
    <div class="stack">
      <h2><LessonLink number={correction.lesson} title={correction.title}/></h2>
      <div class="row">
        <RevisionStamp number={@revision.number} is_correction={true}/>
        <WrongSince revision={@revision}/>
        <span class="muted">{parts.signed(@revision.saved)}</span>
      </div>
      <p class="note">{@revision.note}</p>
      <FlaggedBy revision={@revision}/>
      <Changes before={correction.before} after={@revision.plan}/>
    </div>
    <AffectedClasses correction={correction} on.go_over={on.go_over(value)}/>
  </li>
}
