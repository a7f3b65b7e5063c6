import cores
import sim

test "threads that meet the same teams at once agree on their numbers" {
  simulate(() => {
    orders: List<List<Text>> = [["A", "B", "C"], ["C", "A"], ["B", "C", "A"]]
    numbered = cores.map(orders, names => names.map(name => Teams.number(name)))
    for k, numbers in numbered {
      expect numbers.map(number => Teams.names()[number]) == orders[k]
      expect not numbers.has(no_team)
    }

    expect Teams.names().size == 4
  })
}
