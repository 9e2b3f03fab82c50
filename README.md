# Quantum Mini Golf

Mini golf on the terminal, in which the ball is a quantum wave. SPEC.md describes it.

    stet build -o tmp/quantum-golf
    tmp/quantum-golf
