# Spaghetti with tomato sauce
Serves 2

1 onion           \ chop                 \ fry                  \                       \
2 cloves garlic   / (4 min)              | (5 min)              | simmer                |
2 tbsp olive oil                         /                      | (1 min, wait 25 min)  | toss
1 can tomatoes                                                  / = sauce               | (1 min)
2 l water         \ bring to a boil      \ cook                                         |
1 1/2 tsp salt    / (1 min, wait 8 min)  | (1 min, wait 9 min)  ] drain (1 min)         |
200 g spaghetti                          / = pasta                                      |
30 g parmesan     ] grate (2 min)                                                       /
4 sprigs basil
