# numbers.table after some tuning. It has more states, but behaves the same.
set digit = '0'..'9'
set space = " \t\r\n"

start between

state between
  space    -> between
  '-'      -> minus     begin
  '0'      -> zero      begin
  '1'..'9' -> one_digit begin
  else     -> failed    error

state minus
  '0'      -> zero
  '1'..'9' -> integer
  else     -> failed    error
  end error

state zero
  '.'      -> point
  "eE"     -> e
  space    -> between   emit_integer
  else     -> failed    error
  end emit_integer

# Most numbers are short, so their first digits get states of their own.
state one_digit
  digit    -> two_digits
  '.'      -> point
  "eE"     -> e
  space    -> between   emit_integer
  else     -> failed    error
  end emit_integer

state two_digits
  digit    -> integer
  '.'      -> point
  "eE"     -> e
  space    -> between   emit_integer
  else     -> failed    error
  end emit_integer

state integer
  digit    -> integer
  '.'      -> point
  "eE"     -> e
  space    -> between   emit_integer
  else     -> failed    error
  end emit_integer

state point
  digit    -> fraction
  else     -> failed    error
  end error

state fraction
  digit    -> fraction
  "eE"     -> e
  space    -> between   emit_float
  else     -> failed    error
  end emit_float

state e
  "+-"     -> e_sign
  digit    -> exponent
  else     -> failed    error
  end error

state e_sign
  digit    -> exponent
  else     -> failed    error
  end error

state exponent
  digit    -> exponent
  space    -> between   emit_float
  else     -> failed    error
  end emit_float

# Nothing leads here any more.
state hex
  digit 'a'..'f' -> hex
  else     -> between   emit_hex

state failed
  else     -> failed
