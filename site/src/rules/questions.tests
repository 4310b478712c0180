import ./fixtures { engineers, small_company }

expect wipeout_sentences(Wipeouts { replaced: [engineers] }, Plan.of(small_company()))
  == ["Every member would be replaced in Engineers."]
