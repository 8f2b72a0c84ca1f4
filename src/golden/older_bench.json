{
  "open": "Leach 4321",
  "batch": 1000.00,
  "recipes": {
    "Leach 4321": {
      "original": {
        "Potash feldspar": 40.00,
        "Silica": 30.00,
        "Whiting": 20.00,
        "Kaolin": 10.00
      }
    }
  },
  "shelf": {
    "Potash feldspar": {
      "analysis": {
        "oxides": {
          "K2O": 16.922,
          "Al2O3": 18.317,
          "SiO2": 64.762
        },
        "loss": 0.000
      },
      "ideal_formula": "K2O·Al2O3·6SiO2",
      "is_out": false
    },
    "Soda feldspar": {
      "analysis": {
        "oxides": {
          "Na2O": 11.818,
          "Al2O3": 19.442,
          "SiO2": 68.740
        },
        "loss": 0.000
      },
      "ideal_formula": "Na2O·Al2O3·6SiO2",
      "is_out": false
    },
    "Nepheline syenite": {
      "analysis": {
        "oxides": {
          "K2O": 8.060,
          "Na2O": 15.910,
          "Al2O3": 34.899,
          "SiO2": 41.131
        },
        "loss": 0.000
      },
      "ideal_formula": "K2O·3Na2O·4Al2O3·8SiO2",
      "is_out": false
    },
    "Silica": {
      "analysis": {
        "oxides": {
          "SiO2": 100.000
        },
        "loss": 0.000
      },
      "ideal_formula": "SiO2",
      "is_out": false
    },
    "Kaolin": {
      "analysis": {
        "oxides": {
          "Al2O3": 39.495,
          "SiO2": 46.548
        },
        "loss": 13.957
      },
      "ideal_formula": "Al2O3·2SiO2·2H2O",
      "is_out": false
    },
    "Whiting": {
      "analysis": {
        "oxides": {
          "CaO": 56.029
        },
        "loss": 43.971
      },
      "ideal_formula": "CaO·CO2",
      "is_out": false
    },
    "Wollastonite": {
      "analysis": {
        "oxides": {
          "CaO": 48.275,
          "SiO2": 51.725
        },
        "loss": 0.000
      },
      "ideal_formula": "CaO·SiO2",
      "is_out": false
    },
    "Dolomite": {
      "analysis": {
        "oxides": {
          "CaO": 30.411,
          "MgO": 21.857
        },
        "loss": 47.732
      },
      "ideal_formula": "CaO·MgO·2CO2",
      "is_out": false
    },
    "Talc": {
      "analysis": {
        "oxides": {
          "MgO": 31.881,
          "SiO2": 63.369
        },
        "loss": 4.750
      },
      "ideal_formula": "3MgO·4SiO2·H2O",
      "is_out": false
    },
    "Colemanite": {
      "analysis": {
        "oxides": {
          "CaO": 27.282,
          "B2O3": 50.807
        },
        "loss": 21.911
      },
      "ideal_formula": "2CaO·3B2O3·5H2O",
      "is_out": false
    },
    "Zinc oxide": {
      "analysis": {
        "oxides": {
          "ZnO": 100.000
        },
        "loss": 0.000
      },
      "ideal_formula": "ZnO",
      "is_out": false
    },
    "Bone ash": {
      "analysis": {
        "oxides": {
          "CaO": 54.237,
          "P2O5": 45.763
        },
        "loss": 0.000
      },
      "ideal_formula": "3CaO·P2O5",
      "is_out": false
    },
    "Titanium dioxide": {
      "analysis": {
        "oxides": {
          "TiO2": 100.000
        },
        "loss": 0.000
      },
      "ideal_formula": "TiO2",
      "is_out": false
    },
    "Zircon": {
      "analysis": {
        "oxides": {
          "ZrO2": 67.222,
          "SiO2": 32.778
        },
        "loss": 0.000
      },
      "ideal_formula": "ZrO2·SiO2",
      "is_out": false
    },
    "Red iron oxide": {
      "analysis": {
        "oxides": {
          "Fe2O3": 100.000
        },
        "loss": 0.000
      },
      "ideal_formula": "Fe2O3",
      "is_out": false
    },
    "Copper carbonate": {
      "analysis": {
        "oxides": {
          "CuO": 71.949
        },
        "loss": 28.051
      },
      "ideal_formula": "2CuO·CO2·H2O",
      "is_out": false
    },
    "Cobalt carbonate": {
      "analysis": {
        "oxides": {
          "CoO": 63.000
        },
        "loss": 37.000
      },
      "ideal_formula": "CoO·CO2",
      "is_out": false
    },
    "Spodumene": {
      "analysis": {
        "oxides": {
          "Li2O": 8.029,
          "Al2O3": 27.396,
          "SiO2": 64.576
        },
        "loss": 0.000
      },
      "ideal_formula": "Li2O·Al2O3·4SiO2",
      "is_out": true
    },
    "Lithium carbonate": {
      "analysis": {
        "oxides": {
          "Li2O": 40.440
        },
        "loss": 59.560
      },
      "ideal_formula": "Li2O·CO2",
      "is_out": true
    },
    "Soda ash": {
      "analysis": {
        "oxides": {
          "Na2O": 58.477
        },
        "loss": 41.523
      },
      "ideal_formula": "Na2O·CO2",
      "is_out": true
    },
    "Pearl ash": {
      "analysis": {
        "oxides": {
          "K2O": 68.157
        },
        "loss": 31.843
      },
      "ideal_formula": "K2O·CO2",
      "is_out": true
    },
    "Magnesite": {
      "analysis": {
        "oxides": {
          "MgO": 47.803
        },
        "loss": 52.197
      },
      "ideal_formula": "MgO·CO2",
      "is_out": true
    },
    "Strontium carbonate": {
      "analysis": {
        "oxides": {
          "SrO": 70.189
        },
        "loss": 29.811
      },
      "ideal_formula": "SrO·CO2",
      "is_out": true
    },
    "Alumina hydrate": {
      "analysis": {
        "oxides": {
          "Al2O3": 65.357
        },
        "loss": 34.643
      },
      "ideal_formula": "Al2O3·3H2O",
      "is_out": true
    },
    "Tin oxide": {
      "analysis": {
        "oxides": {
          "SnO2": 100.000
        },
        "loss": 0.000
      },
      "ideal_formula": "SnO2",
      "is_out": true
    },
    "Chrome oxide": {
      "analysis": {
        "oxides": {
          "Cr2O3": 100.000
        },
        "loss": 0.000
      },
      "ideal_formula": "Cr2O3",
      "is_out": true
    }
  }
}
