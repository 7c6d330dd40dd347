# unscramble

Makes shuffled versions of a multiple-choice exam, and maps every answer sheet back to the master
order to score it.
