# Oak Cottage has phrases of three beats.
twinkle: blue silver off
chase: gate path door | door path gate
