Volume 2 (1986)
Issue 1: pages 1-124
Issue 2: pages 125-160

Flour, see Gristmills
Mills, 123-6
  - owners, 14
  - saw, 130-32, 133
Smith, Ann, 40
Smith, Anne, 41, 150 obit.
