import ./looking { signs }

test "each note has a tube, in the color of whoever last changed it" {
  [whale, first, second, third] = signs(looking.draw("~3 / . !\nA: / > / \\\nB:\nC: ! > !9"))
    else panic("one sign for each singer")
  expect Set.of([whale.color, first.color, second.color, third.color]).size == 4
  expect second.tubes == first.tubes
  expect third.tubes.map(tube => tube.mark) == ["moan", "rise", "fall", "rest", "click"]
  expect third.tubes.map(tube => tube.color)
    == [whale.color, whale.color, first.color, whale.color, third.color]
}

test "a higher pitch is higher on the sign" {
  [low, high, rise] = signs(looking.draw("!1 !9 /5"))[0].tubes else panic("three notes")
  expect high.points[0].y < low.points[0].y
  expect rise.points.map(point => -point.y).is_sorted()
}

test "a name can't break out of its sign" {
  svg = looking.draw("~\n<b>&\"é: ~ > ~'")
  expect svg.contains("&lt;b&gt;&amp;") and not svg.contains("<b>")
}

test "each puddle reflects the version that its island was taught" {
  all = signs(looking.draw("/\nA: / > / /\nB:\nC: / >\nD:"))
  expect all.size == 5 and Set.of(all.map(sign => sign.id)).size == 5
  expect all[0].reflection is none
  for island in 1..all.size { expect all[island].reflection == "#{all[island - 1].id}" }
}
