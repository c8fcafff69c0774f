{
  "title": "Version 1.0",
  "jobs": [
    {"name": "checkout", "status": "passed"},
    {"name": "build-linux", "status": "passed", "needs": ["checkout"]},
    {"name": "build-macos", "status": "passed", "needs": ["checkout"]},
    {"name": "build-windows", "status": "passed", "needs": ["checkout"]},
    {"name": "test-linux", "status": "passed", "needs": ["build-linux"]},
    {"name": "test-macos", "status": "passed", "needs": ["build-macos"]},
    {"name": "test-windows", "status": "failed", "needs": ["build-windows"]},
    {"name": "package-linux", "status": "passed", "needs": ["test-linux"]},
    {"name": "package-macos", "status": "running", "needs": ["test-macos"]},
    {"name": "package-windows", "status": "skipped", "needs": ["test-windows"]},
    {"name": "docs", "status": "passed", "needs": ["build-linux"]},
    {"name": "publish", "status": "skipped", "needs": ["package-linux", "package-macos", "package-windows"]}
  ]
}
