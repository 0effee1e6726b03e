{"bests": {
  "The High Kick": {"throw": {"height": 110, "reach": 560, "swing": 0, "tilt": 0, "spin": -36}, "score": 100},
  "The Last Drop": {"throw": {"height": 110, "reach": 560, "swing": 0, "tilt": 0, "spin": 53}, "score": 100},
  "The Anteater": {"throw": {"height": 110, "reach": 560, "swing": 90, "tilt": 0, "spin": 42}, "score": 100},
  "The Mouse’s View": {"throw": {"height": 110, "reach": 560, "swing": 90, "tilt": 0, "spin": 24}, "score": 100},
  "The Cold Shoulder": {"throw": {"height": 110, "reach": 560, "swing": 0, "tilt": 90, "spin": 45}, "score": 100},
  "The Windfall Plum": {"throw": {"height": 140, "reach": 480, "swing": 40, "tilt": 0, "spin": 32}, "score": 100},
  "The Tortoise": {"throw": {"height": 150, "reach": 420, "swing": 10, "tilt": 50, "spin": -41}, "score": 100},
  "The Llama": {"throw": {"height": 130, "reach": 500, "swing": -30, "tilt": 50, "spin": 36}, "score": 100},
  "The Bugler": {"throw": {"height": 200, "reach": 340, "swing": 40, "tilt": -40, "spin": -18}, "score": 100},
  "The Stingray": {"throw": {"height": 200, "reach": 340, "swing": -50, "tilt": -60, "spin": 67}, "score": 100},
  "The Sitting Duck": {"throw": {"height": 220, "reach": 330, "swing": -20, "tilt": 70, "spin": -68}, "score": 100},
  "The Garden Gnome": {"throw": {"height": 240, "reach": 325, "swing": -60, "tilt": -45, "spin": 50}, "score": 100}
}}
