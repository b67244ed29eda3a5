import ./seeds

test "every evening has four false leads, and the exhibits clear everyone but the cook" {
  set_time_limit(5m)
  for seed in 1..=seeds.last_seed {
    evening = Evening(seed)
    findings = investigate(evening)
    expect findings.false_leads.map(lead => lead.course) == [Course.dates, :cooked, :bread, :bread]

    cleared = Set.of((findings.false_leads + findings.others).map(each => each.household.house))
    expect findings.others.size == 7 and cleared.size == 11
    expect findings.others.map(other => other.course)
      == [Course.dates, :dates, :dates, :dates, :dates, :cooked, :cooked]
    expect findings.cook == evening.culprit
    expect not cleared.has(evening.culprit.house)
  }
}
