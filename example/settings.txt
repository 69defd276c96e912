# The language in words.lift is made up.
title: Sample Island Dictionary
alphabet: a/ā b e i k l m m̃ n ng o p r s t u v w
restricted marks: tabu
