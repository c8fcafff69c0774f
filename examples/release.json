{
  "title": "Orion 4.2.0",
  "jobs": [
    {"name": "tag", "status": "passed"},
    {"name": "checkout", "status": "passed", "needs": ["tag"]},
    {"name": "fetch-deps", "status": "passed", "needs": ["checkout"]},
    {"name": "codegen", "status": "passed", "needs": ["checkout"]},
    {"name": "lint", "status": "passed", "needs": ["fetch-deps", "codegen"]},
    {"name": "license-scan", "status": "passed", "needs": ["fetch-deps", "codegen"]},
    {"name": "test-fixtures", "status": "passed", "needs": ["fetch-deps", "codegen"]},
    {"name": "build-linux-x64", "status": "passed", "needs": ["fetch-deps", "codegen"]},
    {"name": "build-linux-arm64", "status": "passed", "needs": ["fetch-deps", "codegen"]},
    {"name": "build-linux-armv7", "status": "passed", "needs": ["fetch-deps", "codegen"]},
    {"name": "build-linux-riscv64", "status": "passed", "needs": ["fetch-deps", "codegen"]},
    {"name": "build-alpine-x64", "status": "passed", "needs": ["fetch-deps", "codegen"]},
    {"name": "build-freebsd-x64", "status": "passed", "needs": ["fetch-deps", "codegen"]},
    {"name": "build-windows-x64", "status": "passed", "needs": ["fetch-deps", "codegen"]},
    {"name": "build-windows-arm64", "status": "passed", "needs": ["fetch-deps", "codegen"]},
    {"name": "build-macos-x64", "status": "passed", "needs": ["fetch-deps", "codegen"]},
    {"name": "build-macos-arm64", "status": "passed", "needs": ["fetch-deps", "codegen"]},
    {"name": "unit-linux-x64", "status": "passed", "needs": ["build-linux-x64"]},
    {"name": "unit-linux-arm64", "status": "passed", "needs": ["build-linux-arm64"]},
    {"name": "unit-linux-armv7", "status": "passed", "needs": ["build-linux-armv7"]},
    {"name": "unit-linux-riscv64", "status": "passed", "needs": ["build-linux-riscv64"]},
    {"name": "unit-alpine-x64", "status": "passed", "needs": ["build-alpine-x64"]},
    {"name": "unit-freebsd-x64", "status": "passed", "needs": ["build-freebsd-x64"]},
    {"name": "unit-windows-x64", "status": "passed", "needs": ["build-windows-x64"]},
    {"name": "unit-windows-arm64", "status": "passed", "needs": ["build-windows-arm64"]},
    {"name": "unit-macos-x64", "status": "passed", "needs": ["build-macos-x64"]},
    {"name": "unit-macos-arm64", "status": "passed", "needs": ["build-macos-arm64"]},
    {"name": "integration-linux-x64", "status": "passed", "needs": ["build-linux-x64", "test-fixtures"]},
    {"name": "integration-linux-arm64", "status": "passed", "needs": ["build-linux-arm64", "test-fixtures"]},
    {"name": "integration-linux-armv7", "status": "passed", "needs": ["build-linux-armv7", "test-fixtures"]},
    {"name": "integration-linux-riscv64", "status": "passed", "needs": ["build-linux-riscv64", "test-fixtures"]},
    {"name": "integration-alpine-x64", "status": "passed", "needs": ["build-alpine-x64", "test-fixtures"]},
    {"name": "integration-freebsd-x64", "status": "passed", "needs": ["build-freebsd-x64", "test-fixtures"]},
    {"name": "integration-windows-x64", "status": "passed", "needs": ["build-windows-x64", "test-fixtures"]},
    {"name": "integration-windows-arm64", "status": "failed", "needs": ["build-windows-arm64", "test-fixtures"]},
    {"name": "integration-macos-x64", "status": "passed", "needs": ["build-macos-x64", "test-fixtures"]},
    {"name": "integration-macos-arm64", "status": "passed", "needs": ["build-macos-arm64", "test-fixtures"]},
    {"name": "fuzz-linux-x64", "status": "passed", "needs": ["build-linux-x64"]},
    {"name": "fuzz-linux-arm64", "status": "passed", "needs": ["build-linux-arm64"]},
    {"name": "fuzz-linux-armv7", "status": "passed", "needs": ["build-linux-armv7"]},
    {"name": "fuzz-linux-riscv64", "status": "running", "needs": ["build-linux-riscv64"]},
    {"name": "fuzz-alpine-x64", "status": "passed", "needs": ["build-alpine-x64"]},
    {"name": "fuzz-freebsd-x64", "status": "passed", "needs": ["build-freebsd-x64"]},
    {"name": "fuzz-windows-x64", "status": "passed", "needs": ["build-windows-x64"]},
    {"name": "fuzz-windows-arm64", "status": "passed", "needs": ["build-windows-arm64"]},
    {"name": "fuzz-macos-x64", "status": "passed", "needs": ["build-macos-x64"]},
    {"name": "fuzz-macos-arm64", "status": "passed", "needs": ["build-macos-arm64"]},
    {"name": "package-linux-x64", "status": "passed", "needs": ["unit-linux-x64", "integration-linux-x64", "fuzz-linux-x64"]},
    {"name": "package-linux-arm64", "status": "passed", "needs": ["unit-linux-arm64", "integration-linux-arm64", "fuzz-linux-arm64"]},
    {"name": "package-linux-armv7", "status": "passed", "needs": ["unit-linux-armv7", "integration-linux-armv7", "fuzz-linux-armv7"]},
    {"name": "package-linux-riscv64", "status": "pending", "needs": ["unit-linux-riscv64", "integration-linux-riscv64", "fuzz-linux-riscv64"]},
    {"name": "package-alpine-x64", "status": "passed", "needs": ["unit-alpine-x64", "integration-alpine-x64", "fuzz-alpine-x64"]},
    {"name": "package-freebsd-x64", "status": "passed", "needs": ["unit-freebsd-x64", "integration-freebsd-x64", "fuzz-freebsd-x64"]},
    {"name": "package-windows-x64", "status": "passed", "needs": ["unit-windows-x64", "integration-windows-x64", "fuzz-windows-x64"]},
    {"name": "package-windows-arm64", "status": "skipped", "needs": ["unit-windows-arm64", "integration-windows-arm64", "fuzz-windows-arm64"]},
    {"name": "package-macos-x64", "status": "passed", "needs": ["unit-macos-x64", "integration-macos-x64", "fuzz-macos-x64"]},
    {"name": "package-macos-arm64", "status": "passed", "needs": ["unit-macos-arm64", "integration-macos-arm64", "fuzz-macos-arm64"]},
    {"name": "sign-linux-x64", "status": "passed", "needs": ["package-linux-x64"]},
    {"name": "sign-linux-arm64", "status": "passed", "needs": ["package-linux-arm64"]},
    {"name": "sign-linux-armv7", "status": "passed", "needs": ["package-linux-armv7"]},
    {"name": "sign-linux-riscv64", "status": "pending", "needs": ["package-linux-riscv64"]},
    {"name": "sign-alpine-x64", "status": "passed", "needs": ["package-alpine-x64"]},
    {"name": "sign-freebsd-x64", "status": "canceled", "needs": ["package-freebsd-x64"]},
    {"name": "sign-windows-x64", "status": "passed", "needs": ["package-windows-x64"]},
    {"name": "sign-windows-arm64", "status": "skipped", "needs": ["package-windows-arm64"]},
    {"name": "sign-macos-x64", "status": "passed", "needs": ["package-macos-x64"]},
    {"name": "sign-macos-arm64", "status": "passed", "needs": ["package-macos-arm64"]},
    {"name": "notarize-macos-x64", "status": "running", "needs": ["sign-macos-x64"]},
    {"name": "notarize-macos-arm64", "status": "passed", "needs": ["sign-macos-arm64"]},
    {"name": "smoke-linux-x64", "status": "passed", "needs": ["sign-linux-x64"]},
    {"name": "smoke-linux-arm64", "status": "passed", "needs": ["sign-linux-arm64"]},
    {"name": "smoke-linux-armv7", "status": "passed", "needs": ["sign-linux-armv7"]},
    {"name": "smoke-linux-riscv64", "status": "pending", "needs": ["sign-linux-riscv64"]},
    {"name": "smoke-alpine-x64", "status": "passed", "needs": ["sign-alpine-x64"]},
    {"name": "smoke-freebsd-x64", "status": "skipped", "needs": ["sign-freebsd-x64"]},
    {"name": "smoke-windows-x64", "status": "passed", "needs": ["sign-windows-x64"]},
    {"name": "smoke-windows-arm64", "status": "skipped", "needs": ["sign-windows-arm64"]},
    {"name": "smoke-macos-x64", "status": "pending", "needs": ["notarize-macos-x64"]},
    {"name": "smoke-macos-arm64", "status": "passed", "needs": ["notarize-macos-arm64"]},
    {"name": "symbols-linux-x64", "status": "passed", "needs": ["build-linux-x64"]},
    {"name": "symbols-linux-arm64", "status": "passed", "needs": ["build-linux-arm64"]},
    {"name": "symbols-linux-armv7", "status": "passed", "needs": ["build-linux-armv7"]},
    {"name": "symbols-linux-riscv64", "status": "passed", "needs": ["build-linux-riscv64"]},
    {"name": "symbols-alpine-x64", "status": "passed", "needs": ["build-alpine-x64"]},
    {"name": "symbols-freebsd-x64", "status": "passed", "needs": ["build-freebsd-x64"]},
    {"name": "symbols-windows-x64", "status": "passed", "needs": ["build-windows-x64"]},
    {"name": "symbols-windows-arm64", "status": "passed", "needs": ["build-windows-arm64"]},
    {"name": "symbols-macos-x64", "status": "passed", "needs": ["build-macos-x64"]},
    {"name": "symbols-macos-arm64", "status": "passed", "needs": ["build-macos-arm64"]},
    {"name": "compile-android", "status": "passed", "needs": ["fetch-deps", "codegen"]},
    {"name": "compile-ios", "status": "passed", "needs": ["fetch-deps", "codegen"]},
    {"name": "ui-test-android", "status": "passed", "needs": ["compile-android"]},
    {"name": "ui-test-ios", "status": "failed", "needs": ["compile-ios"]},
    {"name": "screenshots-android", "status": "passed", "needs": ["compile-android"]},
    {"name": "screenshots-ios", "status": "passed", "needs": ["compile-ios"]},
    {"name": "bundle-android", "status": "passed", "needs": ["ui-test-android", "screenshots-android"]},
    {"name": "bundle-ios", "status": "skipped", "needs": ["ui-test-ios", "screenshots-ios"]},
    {"name": "api-docs", "status": "passed", "needs": ["build-linux-x64"]},
    {"name": "changelog", "status": "passed", "needs": ["checkout"]},
    {"name": "docs-site", "status": "passed", "needs": ["api-docs", "changelog"]},
    {"name": "approve", "status": "skipped", "needs": ["lint", "license-scan", "smoke-linux-x64", "smoke-linux-arm64", "smoke-linux-armv7", "smoke-linux-riscv64", "smoke-alpine-x64", "smoke-freebsd-x64", "smoke-windows-x64", "smoke-windows-arm64", "smoke-macos-x64", "smoke-macos-arm64", "bundle-android", "bundle-ios"]},
    {"name": "upload-linux-x64", "status": "skipped", "needs": ["approve"]},
    {"name": "upload-linux-arm64", "status": "skipped", "needs": ["approve"]},
    {"name": "upload-linux-armv7", "status": "skipped", "needs": ["approve"]},
    {"name": "upload-linux-riscv64", "status": "skipped", "needs": ["approve"]},
    {"name": "upload-alpine-x64", "status": "skipped", "needs": ["approve"]},
    {"name": "upload-freebsd-x64", "status": "skipped", "needs": ["approve"]},
    {"name": "upload-windows-x64", "status": "skipped", "needs": ["approve"]},
    {"name": "upload-windows-arm64", "status": "skipped", "needs": ["approve"]},
    {"name": "upload-macos-x64", "status": "skipped", "needs": ["approve"]},
    {"name": "upload-macos-arm64", "status": "skipped", "needs": ["approve"]},
    {"name": "verify-linux-x64", "status": "skipped", "needs": ["upload-linux-x64"]},
    {"name": "verify-linux-arm64", "status": "skipped", "needs": ["upload-linux-arm64"]},
    {"name": "verify-linux-armv7", "status": "skipped", "needs": ["upload-linux-armv7"]},
    {"name": "verify-linux-riscv64", "status": "skipped", "needs": ["upload-linux-riscv64"]},
    {"name": "verify-alpine-x64", "status": "skipped", "needs": ["upload-alpine-x64"]},
    {"name": "verify-freebsd-x64", "status": "skipped", "needs": ["upload-freebsd-x64"]},
    {"name": "verify-windows-x64", "status": "skipped", "needs": ["upload-windows-x64"]},
    {"name": "verify-windows-arm64", "status": "skipped", "needs": ["upload-windows-arm64"]},
    {"name": "verify-macos-x64", "status": "skipped", "needs": ["upload-macos-x64"]},
    {"name": "verify-macos-arm64", "status": "skipped", "needs": ["upload-macos-arm64"]},
    {"name": "image-amd64", "status": "skipped", "needs": ["approve"]},
    {"name": "image-arm64", "status": "skipped", "needs": ["approve"]},
    {"name": "image-armv7", "status": "skipped", "needs": ["approve"]},
    {"name": "scan-amd64", "status": "skipped", "needs": ["image-amd64"]},
    {"name": "scan-arm64", "status": "skipped", "needs": ["image-arm64"]},
    {"name": "scan-armv7", "status": "skipped", "needs": ["image-armv7"]},
    {"name": "manifest", "status": "skipped", "needs": ["scan-amd64", "scan-arm64", "scan-armv7"]},
    {"name": "submit-android", "status": "skipped", "needs": ["approve"]},
    {"name": "submit-ios", "status": "skipped", "needs": ["approve"]},
    {"name": "review-android", "status": "skipped", "needs": ["submit-android"]},
    {"name": "review-ios", "status": "skipped", "needs": ["submit-ios"]},
    {"name": "publish", "status": "skipped", "needs": ["manifest", "verify-linux-x64", "verify-linux-arm64", "verify-linux-armv7", "verify-linux-riscv64", "verify-alpine-x64", "verify-freebsd-x64", "verify-windows-x64", "verify-windows-arm64", "verify-macos-x64", "verify-macos-arm64"]},
    {"name": "homebrew", "status": "skipped", "needs": ["publish"]},
    {"name": "winget", "status": "skipped", "needs": ["publish"]},
    {"name": "upgrade-test-linux", "status": "skipped", "needs": ["publish"]},
    {"name": "upgrade-test-macos", "status": "skipped", "needs": ["publish"]},
    {"name": "upgrade-test-windows", "status": "skipped", "needs": ["publish"]},
    {"name": "announce", "status": "skipped", "needs": ["homebrew", "winget", "docs-site", "upgrade-test-linux", "upgrade-test-macos", "upgrade-test-windows", "review-android", "review-ios"]}
  ]
}
