expect Rhythm(8, [5, 0, 7]).beats == [0, 5, 7]
expect Rhythm(1, [0]).beats == [0]
expect Rhythm(8, []) fails :no_beats
expect Rhythm(8, [0, 8]) fails :outside(8, 8)
expect Rhythm(8, [3, -1]) fails :outside(-1, 8)
expect Rhythm(8, [3, 0, 3]) fails :repeated(3)
