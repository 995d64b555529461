# Egg on toast
Serves 1

1 egg            ] boil (1 min, wait 6 min) ] peel (1 min)  \
1 slice bread    ] toast (1 min, wait 2 min) \ spread       | serve (1 min)
1/2 tbsp butter                              / (1 min)      /
1 sprig parsley
