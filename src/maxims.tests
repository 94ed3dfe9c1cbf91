import ./phrasebook { moral_told }

test "every maxim is about its fact, and on the side of its advice" {
  (fact, advice) = (each(Fact.all), each(Advice.all))
  expect moral_told(maxim(fact, advice)) == (["{fact.tag}"], ["{advice.words}"])
}
