# ringvm
A bytecode machine that runs a program far larger than its code memory.
