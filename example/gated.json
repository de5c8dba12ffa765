{
  "name": "gated",
  "clock": "top.clk",
  "edge": "rising",
  "signals": [
    {"name": "top.op", "bins": [
      {"name": "add", "ranges": [{"low": 0, "high": 0}]},
      {"name": "div", "ranges": [{"low": 1, "high": 1}]},
      {"name": "nop", "ranges": [{"low": 2, "high": 2}], "kind": "ignored"},
      {"name": "reserved", "ranges": [{"low": 3, "high": 3}], "kind": "illegal"}
    ]},
    {"name": "top.b", "bins": [
      {"name": "zero", "ranges": [{"low": 0, "high": 0}]},
      {"name": "small", "ranges": [{"low": 1, "high": 15}]},
      {"name": "large", "ranges": [{"low": 128, "high": 255}]}
    ]}
  ],
  "cross_rules": [
    {"name": "div_by_zero", "kind": "illegal", "when": {"top.op": ["div"], "top.b": ["zero"]}}
  ],
  "sample_when": {
    "all_of": [{"signal": "top.rst_n", "ranges": [{"low": 1, "high": 1}]}],
    "any_of": [
      {"signal": "top.rd", "ranges": [{"low": 1, "high": 1}]},
      {"signal": "top.wr", "ranges": [{"low": 1, "high": 1}]}
    ]
  }
}
