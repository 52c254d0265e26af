allow * * 0x00..0xff -> begin open      # Only a new name.
stop between between '+' -> error open  # New syntax.
