{
  "features": {
    "sms": "switch",
    "data": "switch",
    "voice_3g": "switch",
    "volte": "switch",
    "wifi_calling": "switch",
    "roaming": "switch",
    "hotspot": "switch",
    "data_bar": "switch",
    "data_gb": "allowance",
    "family_gb": "pool"
  },
  "bundles": {
    "basic": { "grants": ["sms", "data"], "allowances": { "data_gb": 2 } },
    "plus": {
      "grants": ["sms", "data", "hotspot", "roaming"],
      "allowances": { "data_gb": 10 },
      "requires": ["data"]
    },
    "classic_voice": { "grants": ["voice_3g"] },
    "hd_voice": { "grants": ["volte"], "requires": ["data"], "excludes": ["voice_3g"] },
    "wifi_calls": { "grants": ["wifi_calling"], "requires": ["volte"] },
    "travel": { "grants": ["roaming"], "requires": ["data"] },
    "top_up": { "allowances": { "data_gb": 5 }, "requires": ["data"] },
    "no_data": { "grants": ["data_bar"], "excludes": ["data"] },
    "family_20": { "shared": true, "allowances": { "family_gb": 20 }, "requires": ["data"] }
  }
}
