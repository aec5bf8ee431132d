// Words an answer. Each release to drop gets a line whose first word is "drop", for scripts.
import unicode
import ./marking { Freed }
import ./planning { Answer, Breakdown }
import ./store { Store }
import ./verifying { Plan }

fn describe(freed: Freed) -> Text {
  "{freed.bytes.with_noun("byte")} in {freed.objects.with_noun("object")}"
}

fn cost_of(store: Store, release: Size) -> Int {
  store.releases[release].cost else panic("a plan drops no protected release")
}

fn drop_table(store: Store, plan: Plan, parts: Breakdown) -> Text {
  var rows: List<List<Text>> = [["", "release", "cost", "frees alone", "kept if spared"]]
  for drop in plan.drops {
    rows.push([
      "drop",
      store.releases[drop.release].name,
      cost_of(store, drop.release).with_commas(),
      parts.alone[drop.release].with_commas(),
      drop.at_stake.with_commas(),
    ])
  }

  unicode.format_table(rows, [:left, :left, :right, :right, :right])
}

fn plan_text(store: Store, target: Int, plan: Plan, parts: Breakdown) -> Text {
  cost = plan.drops.sum(drop => cost_of(store, drop.release))
  alone = plan.drops.sum(drop => parts.alone[drop.release])
  shared = plan.freed.bytes - alone - parts.garbage
  drops = if plan.drops.is_empty() { "" } else { "{drop_table(store, plan, parts)}\n" }
  releases = store.releases.size.with_noun("release")
  """
    {drops}Plan: drop {plan.drops.size.with_commas()} of {releases}, at a cost of {cost.with_commas()}.
    Target: {target.with_noun("byte")}.
    Frees: {describe(plan.freed)}, verified by marking.
      {shared.with_noun("byte")} shared among the dropped releases
      {alone.with_noun("byte")} held by one of them alone
      {parts.garbage.with_noun("byte")} that no release reaches

    """
}

pub fn render(store: Store, target: Int, answer: Answer) -> Text {
  match answer {
    :plan(plan, parts, _) => plan_text(store, target, plan, parts)
    :impossible(most) => """
      Impossible: even dropping every unprotected release misses the target.
      Target: {target.with_noun("byte")}.
      At most: {describe(most)}, verified by marking.

      """
  }
}
