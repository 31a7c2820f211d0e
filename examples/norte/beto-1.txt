game Norte
turn 1
player Beto

standing Tiburón
  call Gibara
    buy 12 coffee at 16
  call Caibarién
    sell all coffee at 18

voyage Sardina
  call Matanzas
    buy all sugar at 8
  call Gibara
    sell all sugar at 12
end
