# Elm House has phrases of four beats.
twinkle: red green red green | white white gold off
chase: porch eaves roof tree
