expect plain(0) == "0"
expect plain(100) == "100"
expect plain(-2.5) == "-2.5"
expect plain(0.0001) == "0.0001"
expect [signed(1.2), signed(0), signed(-3)] == ["+1.2", "0", "-3"]

expect read("0.00001") is none
expect read("100000000001") is none
expect read("") is none

test "what's shown is the whole value" (value: Value) { expect read(plain(value)) == value }
