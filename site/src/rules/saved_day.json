{"number": 269, "level": "market", "minute": 1440, "orders": [
  {"minute": 540, "order": {"replan": [
    {"rider": 0, "route": [
      {"meeting": {"place": "yaba", "partner": 2, "gives": {"n1000": 1}, "gets": {"n200": 1}}},
      {"door": 0}, {"door": 1}, {"bank": "ikeja"}, {"door": 5}]},
    {"rider": 2, "route": [
      {"meeting": {"place": "yaba", "partner": 0, "gives": {"n200": 1}, "gets": {"n1000": 1}}},
      {"door": 1}, {"door": 0}]}]}},
  {"minute": 800, "order": {"ask_for_transfer": 1}},
  {"minute": 1440, "order": {"sign_off": 1}}]}
