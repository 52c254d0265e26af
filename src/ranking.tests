import ./model

expect ranked_bytes == model.ranked_bytes
expect ranked_bytes.filter(byte => text_bytes().has(byte)) == model.text_bytes
