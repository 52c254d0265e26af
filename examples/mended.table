# signed.table with its lost `end` put back in state fraction.
set digit = '0'..'9'
set space = " \t\r\n"

start between

state between
  space    -> between
  "+-"     -> minus     open
  '0'      -> zero      open
  '1'..'9' -> integer   open
  else     -> failed    error

state minus
  '0'      -> zero
  '1'..'9' -> integer
  else     -> failed    error
  end error

state zero
  '.'      -> point
  "eE"     -> e
  space    -> between   emit_integer
  else     -> failed    error
  end emit_integer

state integer
  digit    -> integer
  '.'      -> point
  "eE"     -> e
  space    -> between   emit_integer
  else     -> failed    error
  end emit_integer

state point
  digit    -> fraction
  else     -> failed    error
  end error

state fraction
  digit    -> fraction
  "eE"     -> e
  space    -> between   emit_float
  else     -> failed    error
  end emit_float

state e
  "+-"     -> e_sign
  digit    -> exponent
  else     -> failed    error
  end error

state e_sign
  digit    -> exponent
  else     -> failed    error
  end error

state exponent
  digit    -> exponent
  space    -> between   emit_float
  else     -> failed    error
  end emit_float

state failed
  else     -> failed
