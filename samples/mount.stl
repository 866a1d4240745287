solid plate
  facet normal 0 -1 0
    outer loop
      vertex 0 0 0
      vertex 20 0 0
      vertex 20 0 2
    endloop
  endfacet
  facet normal 0 -1 0
    outer loop
      vertex 0 0 0
      vertex 20 0 2
      vertex 0 0 2
    endloop
  endfacet
  facet normal 1 0 0
    outer loop
      vertex 20 0 0
      vertex 20 12 0
      vertex 20 12 2
    endloop
  endfacet
  facet normal 1 0 0
    outer loop
      vertex 20 0 0
      vertex 20 12 2
      vertex 20 0 2
    endloop
  endfacet
  facet normal 0 0 -1
    outer loop
      vertex 0 0 0
      vertex 20 12 0
      vertex 20 0 0
    endloop
  endfacet
  facet normal 0 0 1
    outer loop
      vertex 0 0 2
      vertex 20 0 2
      vertex 20 12 2
    endloop
  endfacet
  facet normal 0 1 0
    outer loop
      vertex 20 12 0
      vertex 0 12 0
      vertex 0 12 2
    endloop
  endfacet
  facet normal 0 1 0
    outer loop
      vertex 20 12 0
      vertex 0 12 2
      vertex 20 12 2
    endloop
  endfacet
  facet normal 0 0 -1
    outer loop
      vertex 0 0 0
      vertex 0 12 0
      vertex 20 12 0
    endloop
  endfacet
  facet normal 0 0 1
    outer loop
      vertex 0 0 2
      vertex 20 12 2
      vertex 0 12 2
    endloop
  endfacet
  facet normal -1 0 0
    outer loop
      vertex 0 12 0
      vertex 0 0 0
      vertex 0 0 2
    endloop
  endfacet
  facet normal -1 0 0
    outer loop
      vertex 0 12 0
      vertex 0 0 2
      vertex 0 12 2
    endloop
  endfacet
endsolid plate
solid boss
  facet normal 0 -1 0
    outer loop
      vertex 3 3 0
      vertex 9 3 0
      vertex 9 3 7
    endloop
  endfacet
  facet normal 0 -1 0
    outer loop
      vertex 3 3 0
      vertex 9 3 7
      vertex 3 3 7
    endloop
  endfacet
  facet normal 1 0 0
    outer loop
      vertex 9 3 0
      vertex 9 9 0
      vertex 9 9 7
    endloop
  endfacet
  facet normal 1 0 0
    outer loop
      vertex 9 3 0
      vertex 9 9 7
      vertex 9 3 7
    endloop
  endfacet
  facet normal 0 0 -1
    outer loop
      vertex 3 3 0
      vertex 9 9 0
      vertex 9 3 0
    endloop
  endfacet
  facet normal 0 0 1
    outer loop
      vertex 3 3 7
      vertex 9 3 7
      vertex 9 9 7
    endloop
  endfacet
  facet normal 0 1 0
    outer loop
      vertex 9 9 0
      vertex 3 9 0
      vertex 3 9 7
    endloop
  endfacet
  facet normal 0 1 0
    outer loop
      vertex 9 9 0
      vertex 3 9 7
      vertex 9 9 7
    endloop
  endfacet
  facet normal 0 0 -1
    outer loop
      vertex 3 3 0
      vertex 3 9 0
      vertex 9 9 0
    endloop
  endfacet
  facet normal 0 0 1
    outer loop
      vertex 3 3 7
      vertex 9 9 7
      vertex 3 9 7
    endloop
  endfacet
  facet normal -1 0 0
    outer loop
      vertex 3 9 0
      vertex 3 3 0
      vertex 3 3 7
    endloop
  endfacet
  facet normal -1 0 0
    outer loop
      vertex 3 9 0
      vertex 3 3 7
      vertex 3 9 7
    endloop
  endfacet
endsolid boss
