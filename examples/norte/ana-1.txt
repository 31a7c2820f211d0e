game Norte
turn 1
player Ana

# Once, to see what tobacco fetches in the east.
voyage Paloma
  call Habana
    buy 15 tobacco at 14
  call Caibarién
    sell all tobacco at 18

# Over and over, until I say otherwise.
standing Gaviota
  call Matanzas
    buy all sugar at 8
  call Habana
    sell all sugar at 10
end
