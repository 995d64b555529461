# Banana bread with honey butter
Serves 8

                     ┐ heat the oven to 180 C                                   ┐
                     ┘ (1 min, wait 12 min)                                     │
½ cup butter         ] melt (1 min, wait 4 min)  ┐               ┐              │
3 ripe bananas       ] mash (3 min)              ├ whisk         │              │
2 eggs                                           │ (2 min)       ├ fold gently  ├ bake _ in a tin    ┐ cool           ┐
¾ cup sugar                                      ┘               │ (2 min)      │ (2 min, wait 1 h)  ┘ (wait 15 min)  │
2 cups flour         ┐                                           │ = batter     │ = loaf                              │
1 tsp baking soda    ├ sift (2 min)                              │              │                                     ├ serve (1 min)
¼ tsp salt           ┘                                           ┘              ┘                                     │
1 tbsp butter, soft  ] beat (1 min)              ┐ stir (1 min)                                                       │
2 tbsp honey                                     ┘ = spread                                                           ┘
